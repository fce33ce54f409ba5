// Every precinct's usual votes by party, from the operator's file. It's never saved.
import json
import ./election { Election, Region }
import ./election_file { Id, Invalid }
import ./sparse { Entry, SparseTally }

const max_precinct_votes = 1_000_000_000

// Each region's precincts, in the election's order. A party's votes are kept as its list votes.
pub type Baseline { pub readonly regions: List<List<SparseTally>> }

pub fn Baseline.parse(source: [u8], election: Election) -> Baseline {
  file = json.decode<json.RawJson>(source) catch e { fail Invalid.from_json(e) }
  var written = Map<Text, Str>()
  var members = members_of("the file", file.text())
  while members.next_member() is some((precinct, named_votes)) {
    if election.locate(precinct) is none {
      fail Invalid { problem: "{precinct} isn't among the precincts" }
    }

    if written.has(precinct) { fail Invalid { problem: "{precinct} appears twice" } }
    written[precinct] = named_votes
  }

  Baseline { regions: election.regions.map(region => parse_region(written, region)) }
}

fn parse_region(written: Map<Text, Str>, region: Region) -> List<SparseTally> {
  var parties = Map<Text, Size>()
  for at, list in region.lists { parties[list.party] = at }

  precincts = region.precincts.map(precinct => {
    named_votes = written.get(precinct) else fail Invalid { problem: "{precinct} is missing" }
    parse_precinct(precinct, named_votes, region, parties)
  })

  var total = region.empty_tally()
  for usual in precincts { sparse.add_to(edit total, usual) }
  if region.lists.first_where(list => list.list_votes(total) == 0) is some(list) {
    fail Invalid { problem: "{list.party} has no votes in {region.id}, and needs an estimate" }
  }

  precincts
}

// `parties` has each one's position among the region's lists.
fn parse_precinct(
  precinct: Id,
  text: Str,
  region: Region,
  parties: Map<Text, Size>,
) -> SparseTally {
  var entries = SparseTally(), total = 0
  var is_named = List.filled(region.lists.size, false)
  var members = members_of(precinct, text)
  while members.next_member() is some((party, number)) {
    at = parties.get(party) else fail Invalid { problem: "{party} has no list in {precinct}" }
    if is_named[at] {
      fail Invalid { problem: "{party} appears twice in {precinct}" }
    }

    is_named[at] = true

    count = number.parse_digits(10) else fail Invalid {
      problem: "{party} in {precinct} must have a whole number from 0 to {max_precinct_votes}",
    }

    if count > max_precinct_votes - total {
      fail Invalid { problem: "{precinct} has over {max_precinct_votes} votes" }
    }

    total += count
    if count > 0 {
      entries.push(Entry { choice: u16(region.lists[at].first_choice), votes: u32(count) })
    }
  }

  entries
}

// The file may have 100,000,000 numbers, so it's read in place and not decoded into Maps.
fn members_of(owner: Str, text: Str) -> json.Parts {
  if not text.starts_with("\{") { fail Invalid { problem: "{owner} must be a JSON object" } }
  json.Parts.of(text)
}
