// How many clients the server takes, and how much it does for them at once. Readers are held to
// what leaves room for the store, for the loaders and for each other.
import cores
import runtime
import tasks
import server/listener
import server/slots
import ./election { Election }
import ./guesses
import ./paging

// This fits a report that names every choice on the longest ballot.
pub const max_line_size = 256 << 10

// The longest row is an award's, which names three candidates.
const max_reply_size = paging.max_rows * 1_100

pub data Capacity {
  listening: listener.Options,
  readers: slots.Limit,
  turns: Int,  // how many requests from each queue run at once
}

// Call this last, since it goes by the memory that's already in use.
pub fn Capacity.new(election: Election) -> Capacity {
  choice_count = election.regions.sum(region => region.choices.size)
  var listening = listener_options(choice_count), turns = cores.count()
  if runtime.read(:memory_limit) is some(limit) and memory_in_use() is some(used) {
    // The library gives connections half of the memory, however much is already in use. The last
    // third is for the store, and for any turns after the first.
    room = limit / 3 * 2 - used - memory_per_turn(choice_count)
    fitting = max(room / listening.memory_per_connection, 2)  // There's a reader and a loader.
    listening.max_connections = min(fitting, listening.effective_max_connections())
    turns = min(turns, max(limit / (256 << 20), 1))
  }

  // An eighth of the connections are kept for loaders, so that readers can't stop the count.
  connections = listening.effective_max_connections()
  readers = slots.Limit { name: "readers", max_per_key: connections - max(connections / 8, 1) }
  Capacity { listening, readers, turns }
}

fn memory_in_use() -> Int? {
  _ = tasks.sleep(20ms)  // The figure is a sample, which may be from while the files were parsed.
  runtime.read(:memory_long_lived)
}

// What it takes to work out one request from each queue. That's 25 MB in the largest election, so a
// turn for each 256 MB takes a tenth of the memory.
fn memory_per_turn(choice_count: Int) -> Int { (6 << 20) + 200 * choice_count }

// A connection holds a pinned count and a scenario, and a third copy of the votes covers their
// overhead. It also holds either a line, or a reply until its client has read it.
fn listener_options(choice_count: Int) -> listener.Options {
  listener.Options {
    idle_timeout: 15m,
    request_read_timeout: 30s,
    shutdown_timeout: 4s,
    // A new client is served at once, however busy the readers are. It may be a loader, and until
    // its first line is read it holds one of the loaders' places.
    queues_new_callers: false,
    // A loader may share its address with any number of readers.
    behind_proxy: true,
    // A connection opens no files. These are left for the store, which needs more as it grows.
    files_per_connection: 3,
    memory_per_connection: max(max_line_size, max_reply_size)
      + guesses.max_memory
      + 3 * 8 * choice_count,
  }
}
