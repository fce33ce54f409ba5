// Runs the built server with more readers than it has room for, who never pause. A loader has to
// get in on every try, and nobody may wait long for a first reply.
import exec
import io
import net
import settings
import tasks
import ./support/built_server { ask, connect, reply_to, start_server, token, with_client }
import ./support/many_regions { precinct, Shape }

const shape = Shape { seats: 5, precincts: 100, lists: 10, list_size: 5 }

// The server has about 48 places.
const memory = "256M"
const readers = 56
const longest_wait = 10s

// The readers go on until each has had a reply, and the loader has finished.
shared port Crowd = Progress { finish_one, is_done }

type Progress { unfinished: Int }

fn Progress.finish_one(edit self) { @unfinished -= 1 }
fn Progress.is_done(self) -> Bool { @unfinished == 0 }

fn promptly<R, E>(what: Str, work: fn() -> R fails E) -> R {
  began = Clock.monotonic()
  result = work()
  if Clock.monotonic() - began > longest_wait { panic("{what} took over {longest_wait}") }
  result
}

fn keep_reading(port: net.Port) {
  var reader = connect(port)
  reply = promptly("a first PIN", () => reply_to(edit reader.connection, "PIN"))
  Crowd.finish_one()
  if reply == "ERR full" { return }

  give_up = Clock.monotonic() + 2 * longest_wait
  while not Crowd.is_done() and Clock.monotonic() < give_up {
    ask(edit reader.connection, "PARTIES", "rows=10 ")
    ask(edit reader.connection, "PIN", "count=")
  }
}

fn keep_loading(port: net.Port) {
  for version in 1..=4 {
    _ = tasks.sleep(600ms)
    promptly("a report", () => with_client(port, loader => {
      ask(edit loader, "AUTH {token}", "OK")
      ask(edit loader, "REPORT {precinct(0, 99)} {version} p0=1", "count=")
    }))
  }

  Crowd.finish_one()
}

fn main() {
  port = settings.port("PORT") else panic("PORT isn't set")
  io.save("big.json", shape.election_json())
  server = start_server(port, [exec.EnvVar { name: "STET_MEMORY", value: memory }])
  shape.load(port, reported_each: 25)
  with Crowd = Progress { unfinished: readers + 1 } {
    _ = tasks.all(
      () => tasks.each_index(readers, _ => keep_reading(port)),
      () => keep_loading(port),
    )
  }

  if exec.stop(server, :term, 10s) is not :exited(0) { panic("the server didn't stop cleanly") }
}
