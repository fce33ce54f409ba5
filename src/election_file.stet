// The JSON file in which the operator describes the election. A limit on one value is in its type,
// so it's checked as the file is read.
import json { Json }

// These limits are several times what the largest real elections need.
pub const max_id_size = 32
pub const max_parties = 200
pub const max_regions = 1_000

pub type Id = Text where is_id(it), "must be 1 to 32 lower-case letters, digits or hyphens"
pub type Name = Text where is_name(it), "must be 1 to 100 bytes, with no control characters"

pub data ElectionFile is Json { parties: List<Party>, regions: List<Region> }
  where 1 <= parties.size <= max_parties and 1 <= regions.size <= max_regions

pub data Party { id: Id, name: Name }

// The lists are in ballot order.
pub data Region { id: Id, precincts: List<Id>, lists: List<PartyList> }

pub data PartyList { party: Id, candidates: List<Candidate> }
pub data Candidate { id: Id, name: Name }

fn is_id(text: Str) -> Bool {
  1 <= text.size <= max_id_size and text.bytes.all(c => c is 'a'..='z' | '0'..='9' | '-')
}

fn is_name(text: Str) -> Bool {
  1 <= text.size <= 100 and text.char_list().all(c => not c.is_unsafe_to_print())
}
