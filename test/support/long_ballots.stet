// Elections whose regions have the most seats and the longest ballot, ids and names allowed.
import random

pub const parties = 200
pub const list_size = 25
pub const choices = parties * (list_size + 1)

// Ids are as long as they may be, so a full report is the longest request.
fn id(text: Str) -> Text { text.pad_end(32, '-') }
pub fn party(number: Int) -> Text { id("p{number}") }
pub fn precinct(region: Int, number: Int) -> Text { id("r{region}-{number}") }

fn candidates(region: Int, number: Int) -> List<Text> {
  List.filled_by(list_size, place => id("c{region}-{number}-{place}"))
}

fn named(ids: [Text]) -> Text {
  ids.map(each => "\{\"id\":\"{each}\",\"name\":\"{"n".repeat(100)}\"}").join(",")
}

fn region_json(region: Int, precinct_count: Size) -> Text {
  precincts = List.filled_by(precinct_count, number => "\"{precinct(region, number)}\"")
  lists = List.filled_by(parties, number => {
    "\{\"party\":\"{party(number)}\",\"candidates\":[{named(candidates(region, number))}]}"
  })

  """
    \{"id":"r{region}","seats":1000,"threshold":\{"share":0,"of":1},
    "precincts":[{precincts.join(",")}],"lists":[{lists.join(",")}]}
    """
}

pub fn election_json(regions: Size, precincts_each: Size) -> Text {
  region_list = List.filled_by(regions, region => region_json(region, precincts_each))
  """
    \{"method":"dhondt","tie_rule":"most_votes","national_threshold":\{"share":1,"of":1000},
    "parties":[{named(List.filled_by(parties, number => party(number)))}],
    "regions":[{region_list.join(",")}]}
    """
}

pub fn for_every_choice(region: Int, votes: Int) -> Text {
  lists = List.filled_by(parties, number => [party(number)] + candidates(region, number))
  lists.flat_map(ids => ids.map(each => "{each}={votes.zero_pad(10)}")).join(" ")
}

// These don't compress, so they fill the store quickly.
pub fn with_random_votes(region: Int, edit rng: random.Rng) -> Text {
  ids = List.filled_by(parties, number => candidates(region, number)).flatten()
  ids.map(each => "{each}={1 + rng.below(99_999)}").join(" ")
}
