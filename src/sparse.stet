// A precinct's tally without its zeros, which would take most of the memory on a long ballot.
import ./votes { Tally }

// `choice` is a position on the region's ballot.
pub data Entry { choice: u16, votes: u32 }

pub type SparseTally = List<Entry>

pub spec fn votes_at(entries: [Entry], choice: Int) -> Int {
  entries.sum(entry => if entry.choice == choice { Int(entry.votes) } else { 0 })
}

pub fn of(tally: Tally) -> SparseTally {
  claim every choice: Size { votes_at(result, choice) == (tally.get(choice) else 0) }
  claim result.size == tally.count(count => count > 0)

  var entries = SparseTally()
  entries.reserve(tally.count(count => count > 0))
  for choice, count in tally {
    if count > 0 {
      entries.push(Entry { choice: u16(choice), votes: u32(count) })
    }
  }

  entries
}

pub fn add_to(edit tally: Tally, entries: SparseTally) {
  claim tally.size == (old tally).size
  claim every choice, count in old tally { tally[choice] == count + votes_at(entries, choice) }

  for entry in entries { tally[entry.choice] += entry.votes }
}
