// A precinct's tally without its zeros, which would take most of the memory on a long ballot.
import ./votes { Tally }

// `choice` is a position on the region's ballot.
pub data Entry { choice: u16, votes: u32 }

pub type SparseTally = List<Entry>

pub fn add_to(edit tally: Tally, entries: SparseTally) {
  for entry in entries { tally[entry.choice] += entry.votes }
}
