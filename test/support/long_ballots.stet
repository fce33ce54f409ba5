// Elections whose regions have the most seats and the longest ballot, ids and names allowed.
import random
import ./election_files { Shape }

pub const parties = 200
pub const list_size = 25
pub const choices = parties * (list_size + 1)

// Ids are as long as they may be, so a full report is the longest request.
pub fn shape_of(regions: Size, precincts_each: Size) -> Shape {
  Shape {
    regions,
    seats: 1_000,
    precincts: precincts_each,
    lists: parties,
    list_size,
    id_size: 32,
    name_size: 100,
    national_threshold: (1, 1_000),
  }
}

pub fn for_every_choice(shape: Shape, region: Int, votes: Int) -> Text {
  lists = List.filled_by(parties, list => [shape.party(list)] + shape.candidates(region, list))
  lists.flat_map(ids => ids.map(each => "{each}={votes.zero_pad(10)}")).join(" ")
}

// These don't compress, so they fill the store quickly.
pub fn with_random_votes(shape: Shape, region: Int, edit rng: random.Rng) -> Text {
  ids = List.filled_by(parties, list => shape.candidates(region, list)).flatten()
  ids.map(each => "{each}={1 + rng.below(99_999)}").join(" ")
}
