// Runs the built server with little memory, and checks that a crowd of readers can't spoil it for
// everyone else.
import net
import settings
import tasks
import ./support/built_server {
  Client, connect, connect_loader, fill_server, start_server, stop_cleanly,
}
import ./support/long_ballots { for_every_choice }

const shape = long_ballots.shape_of(regions: 1, precincts_each: 1_000)

fn full_report(version: Int) -> Text {
  "REPORT {shape.precinct(0, 0)} {version} {for_every_choice(shape, 0, 7)}"
}

fn fill_with_guesses(edit reader: Client) {
  votes = List.filled_by(10, number => "{shape.party(number)}=1").join(" ")
  for number in 0..1_000 {
    reader.ask("GUESS {shape.precinct(0, number)} {votes}", "OK")
  }
}

// If they were all let in, their guesses and the replies that they don't read would take all the
// memory. They arrive once the other clients are connected.
fn outlast_stalled_readers(port: net.Port) {
  var clients = List.filled_by(4, _ => sign_in_and_report(port))
  for edit client in clients { client.ask("PIN", "count=1") }

  var stalled = List<Client>()
  for _ in 0..64 {
    var reader = connect(port)
    if reader.reply_to("PIN") == "ERR full" { break }
    fill_with_guesses(edit reader)
    reader.connection.send("AWARDS limit=1000\n".repeat(20))
    stalled.push(reader)
  }

  tasks.each(edit clients, (_, client) => {
    for _ in 0..40 { client.ask("AWARDS limit=1000", "rows=1000 ") }

    client.ask(full_report(2), "count=2")
  })
}

fn sign_in_and_report(port: net.Port) -> Client {
  var loader = connect_loader(port)
  loader.ask(full_report(1), "count=1")
  loader
}

fn report_while_full(port: net.Port, crowd_request: Str) {
  var crowd = fill_server(port, crowd_request)
  _loader = sign_in_and_report(port)

  // README.md promises a small election about 350 readers for each GB, and this one is larger.
  if crowd.size < 19 { panic("only {crowd.size} readers were let in") }

  // A reader who leaves makes room for another.
  crowd[0].connection.send("BYE\n")
  loop {
    _ = crowd[0].connection.read_line(100) catch :closed { break }
  }

  var newcomer = connect(port)
  newcomer.ask("PIN", "count=1")
}

// A client that has sent nothing for 5 s gives way to a new one.
fn report_past_silent_clients(port: net.Port) {
  _crowd = fill_server(port, "PIN")
  _silent = List.filled_by(10, _ => connect(port))
  _ = tasks.sleep(7s)
  _ = sign_in_and_report(port)
}

fn with_small_server<E>(port: net.Port, work: fn() fails E) {
  server = start_server(port, shape.election_json(), memory: "64M")
  work()
  stop_cleanly(server)
}

fn main() {
  port = settings.port("PORT") else panic("PORT isn't set")
  for request in ["PIN", "ASSUME r0", "CLEAR", "REGIONS", "CHANGES", "REPORT r0 1", "AUTH"] {
    with_small_server(port, () => report_while_full(port, request))
  }

  with_small_server(port, () => report_past_silent_clients(port))
  with_small_server(port, () => outlast_stalled_readers(port))
}
