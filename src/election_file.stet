// The JSON file in which the operator describes the election.
import codec
import json { Json }
import sha256
import system
import ./seats { Method, Seats, TieRule }
import ./thresholds { Threshold }

// These limits are several times what the largest real elections need.
const max_id_size = 32
const max_parties = 200
const max_regions = 1_000
const max_precincts = 500_000
const max_candidates = 50_000
const max_region_candidates = 5_000

pub type Id = Text where is_id(it), "must be 1 to 32 lower-case letters, digits or hyphens"
pub type Name = Text where is_name(it), "must be 1 to 100 bytes, with no control characters"

pub data ElectionFile is Json {
  method: Method,
  tie_rule: TieRule,
  national_threshold: Threshold,
  parties: List<Party>,
  regions: List<Region>,
}

pub data Party { id: Id, name: Name }

// The lists are in ballot order.
pub data Region {
  id: Id,
  seats: Seats,
  threshold: Threshold,
  precincts: List<Id>,
  lists: List<PartyList>,
}

// The candidates are in the party's order.
pub data PartyList { party: Id, candidates: List<Candidate> }

pub data Candidate { id: Id, name: Name }

pub data Invalid { problem: Text }

// The library's own message puts the field in quotes.
pub fn Invalid.from_json(error: json.Error) -> Invalid {
  Invalid {
    problem: if error.path.is_empty() { "{error.reason}" } else { "{error.path}: {error.reason}" },
  }
}

// A problem may repeat any text from the file, so it's cut short and its control characters are
// escaped.
pub Invalid is Shown {
  fn text(self) -> LogLine { system.unquoted_line(@problem.first_bytes(1_000)) }
}

pub fn parse(source: [u8]) -> ElectionFile {
  file = json.decode_strict<ElectionFile>(source) catch e { fail Invalid.from_json(e) }
  check_sizes(file)
  check_ids(file)
  file
}

// Two files have the same fingerprint if they differ only in layout.
pub fn ElectionFile.fingerprint(self) -> Text { codec.hex(sha256.sha256(json.encode(self))) }

fn Region.candidate_count(self) -> Int { @lists.sum(list => list.candidates.size) }

fn check_sizes(file: ElectionFile) {
  check_size("the election", "parties", file.parties.size, max_parties)
  check_size("the election", "regions", file.regions.size, max_regions)
  for region in file.regions {
    check_size(region.id, "seats", region.seats, seats.max_seats)
    check_size(region.id, "precincts", region.precincts.size, max_precincts)
    check_size(region.id, "candidates", region.candidate_count(), max_region_candidates)
    for list in region.lists {
      owner = "{list.party} in {region.id}"
      check_size(owner, "candidates", list.candidates.size, max_region_candidates)
    }
  }

  precinct_count = file.regions.sum(region => region.precincts.size)
  check_size("the election", "precincts", precinct_count, max_precincts)
  candidate_count = file.regions.sum(region => region.candidate_count())
  check_size("the election", "candidates", candidate_count, max_candidates)
}

fn check_size(owner: Str, items: Str, size: Int, limit: Int) {
  if not (1 <= size <= limit) {
    fail Invalid { problem: "{owner} must have 1 to {limit} {items}" }
  }
}

// A report names parties and candidates alike, so they can't share an id. Nobody may stand twice,
// since they could then win two seats.
fn check_ids(file: ElectionFile) {
  parties = file.parties.map(party => party.id)
  lists = file.regions.flat_map(region => region.lists)
  candidates = lists.flat_map(list => list.candidates).map(candidate => candidate.id)
  check_unique("parties and candidates", parties + candidates)
  check_unique("regions", file.regions.map(region => region.id))
  check_unique("precincts", file.regions.flat_map(region => region.precincts))
  for region in file.regions {
    check_unique("lists of {region.id}", region.lists.map(list => list.party))
  }

  if lists.first_where(list => not parties.has(list.party)) is some(list) {
    fail Invalid { problem: "{list.party} has a list, but isn't among the parties" }
  }
}

fn check_unique(items: Str, ids: [Id]) {
  var seen = Set<Id>()
  for id in ids {
    if not seen.add(id) {
      fail Invalid { problem: "{id} appears twice among the {items}" }
    }
  }
}

fn is_id(text: Str) -> Bool {
  1 <= text.size <= max_id_size and text.bytes.all(c => c is 'a'..='z' | '0'..='9' | '-')
}

fn is_name(text: Str) -> Bool {
  1 <= text.size <= 100 and text.char_list().all(c => not c.is_unsafe_to_print())
}
