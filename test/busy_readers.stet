// Runs the built server with more readers than it has room for, who never pause. Whatever they
// ask, a loader has to get in on every try, and the readers who are let in have to share the delay.
import net
import settings
import tasks
import ./support/built_server { Client, connect, connect_loader, start_server, stop_cleanly }
import ./support/election_files { Shape }
import ./support/many_regions { regions }

const shape = Shape { regions, seats: 5, precincts: 100, lists: 10, list_size: 5 }

// The server has about 48 places.
const memory = "256M"
const readers = 64
const longest_wait = 10s

// The readers go on until each has had a reply, and the loader has finished.
shared port Crowd = Progress { finish_one, is_done }

type Progress { unfinished: Int }

fn Progress.finish_one(edit self) { @unfinished -= 1 }
fn Progress.is_done(self) -> Bool { @unfinished == 0 }

fn promptly<R, E>(what: Str, work: fn() -> R fails E) -> R {
  began = Clock.monotonic()
  result = work()
  if Clock.monotonic() - began > longest_wait { panic("{what} took over {longest_wait}") }
  result
}

// A reader keeps its connection, or makes a new one for each page. Either hangs up if it's refused,
// but one that's heedless goes on sending until the server closes the connection.
type Habit = stays | reconnects | heedless

// Returns how many pages it got, or none if it was refused.
fn keep_reading(port: net.Port, habit: Habit, request: Str) -> Int? {
  var reader = connect(port)
  var is_in = is_let_in(edit reader), pages = 0
  Crowd.finish_one()

  give_up = Clock.monotonic() + 2 * longest_wait
  while is_in and not Crowd.is_done() and Clock.monotonic() < give_up {
    reader.ask(request, "OK")
    pages += 1
    if habit is :reconnects {
      Net.close(reader.socket)
      reader = connect(port)
    }

    is_in = is_let_in(edit reader)
  }

  if is_in { return pages }
  if habit is :heedless { send_until_closed(reader.socket) }
  none
}

// Until then it holds a place that a loader may need.
fn send_until_closed(socket: net.Conn) {
  began = Clock.monotonic()
  while Net.write(socket, "PIN\n") is :sent { _ = tasks.sleep(5ms) }
  if Clock.monotonic() - began > 4s { panic("a reader who was refused kept its place") }
}

fn is_let_in(edit reader: Client) -> Bool {
  reply = promptly("PIN", () => reader.reply_to("PIN"))
  if reply != "ERR full" and not reply.starts_with("OK count=") { panic("PIN got {reply}") }
  reply != "ERR full"
}

fn keep_loading(port: net.Port) {
  _ = tasks.sleep(1s)
  for _ in 0..4 {
    _ = tasks.sleep(200ms)
    version = Clock.now().ms()
    promptly("a report", () => {
      var loader = connect_loader(port)
      loader.ask("REPORT {shape.precinct(0, 99)} {version} p0=1", "count=")
    })
  }

  Crowd.finish_one()
}

fn outlast_crowd(port: net.Port, habit: Habit, request: Str) {
  with Crowd = Progress { unfinished: readers + 1 } {
    (outcomes, _) = tasks.all(
      () => tasks.map_index(readers, number => {
        _ = tasks.sleep(10ms * number)
        keep_reading(port, habit, request)
      }),
      () => keep_loading(port),
    )

    pages = outcomes.filter_map(each => each).sorted()
    if pages.size < readers / 2 or pages[pages.size - 1] > 3 * (pages[0] + 1) {
      panic("with {habit} and {request}, the readers got {pages} pages")
    }
  }
}

fn main() {
  port = settings.port("PORT") else panic("PORT isn't set")
  server = start_server(port, shape.election_json(), memory: memory)
  many_regions.load(port, shape, reported_each: 25)
  for habit in Habit.all { outlast_crowd(port, habit, "PARTIES") }
  for request in ["AWARDS limit=1000", "PRECINCTS r0", "CHANGES", "ASSUME r0 p0=1"] {
    outlast_crowd(port, :stays, request)
  }

  stop_cleanly(server)
}
