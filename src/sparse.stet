// A precinct's tally without its zeros, which would take most of the memory on a long ballot.
import ./votes { Tally }

// `choice` is a position on the region's ballot.
pub data Entry { choice: u16, votes: u32 }

pub type SparseTally = List<Entry>

pub fn of(tally: Tally) -> SparseTally {
  var entries = SparseTally()
  entries.reserve(tally.count(count => count > 0))
  for choice, count in tally {
    if count > 0 {
      entries.push(Entry { choice: u16(choice), votes: u32(count) })
    }
  }

  entries
}

pub fn add_to(edit tally: Tally, entries: SparseTally) {
  for entry in entries { tally[entry.choice] += entry.votes }
}
