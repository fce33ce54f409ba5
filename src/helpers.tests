// Helpers for the tests that run the real main on a simulated network, disk and clock.
import server/scenarios { checkpoint, main_host, start, write_bytes }
import ./main

pub const example_election: Str = embed "../example/election.json"
pub const example_baseline: Str = embed "../example/baseline.json"

pub const token = "made-up-token-for-tests"
pub const flags: List<Text> = ["--listen", "127.0.0.1:8090", "--election", "election.json"]
pub const baseline_flags: List<Text> = ["--baseline", "baseline.json"]

// ## Starting the server

// Sets up the two files and LOADERS, and leaves it to the scene to start the server.
pub fn with_machine(
  election: Str = example_election,
  baseline: Str = example_baseline,
  loaders: Str = "desk:{token}",
  scene: fn(),
) {
  files = [("election.json", election.bytes), ("baseline.json", baseline.bytes)]
  scenarios.run(main.main, autostart: false, settings: ["LOADERS={loaders}"], files: files, scene)
}

// Starts the server, and signs in the connection called "loader".
pub fn with_server(election: Str = example_election, scene: fn()) {
  with_machine(election, () => {
    start(flags)
    sign_in("loader")
    scene()
  })
}

// Like `with_server`, but with a baseline.
pub fn with_baseline(
  election: Str = example_election,
  baseline: Str = example_baseline,
  scene: fn(),
) {
  with_machine(election, baseline, () => {
    start(flags + baseline_flags)
    sign_in("loader")
    scene()
  })
}

// Starts the server, which has to exit with that code before it listens. Returns what it logged.
pub fn refused_start(arguments: [Text], exit_code: Int) -> Text {
  since = checkpoint()
  start(arguments)
  expect since.exit_codes() == [exit_code]
  expect since.output() == ""
  since.log_lines().join("\n")
}

// Returns what the server logs as it refuses these files, before it makes a data folder.
pub fn complaint_about(election: Str, baseline: Str) -> Text {
  var complaint = ""
  with_machine(election, baseline, () => {
    complaint = refused_start(flags + baseline_flags + ["--data", "new-folder"], exit_code: 2)
    expect not has_folder("new-folder")
  })

  complaint
}

pub fn has_folder(name: Str) -> Bool { main_host().edit_disk(disk => disk.is_folder(name)) }

// ## Talking to it

// Sends a request on the named connection, which stays open. Returns the reply, which is empty if
// there wasn't one.
pub fn send(connection: Str, request: Str) -> Text {
  write_bytes(connection, "{request}\n", 10s).bytes().utf8_lossy().trim_end()
}

// Each request has to get the reply beside it, and leave the connection open.
pub fn expect_replies(connection: Str, exchanges: [(Str, Str)]) {
  for (request, reply) in exchanges {
    expect send(connection, request) == reply
    expect not write_bytes(connection, "", 1s).is_closed()
  }
}

// Each request has to get a plain OK.
pub fn send_all(connection: Str, requests: [Text]) {
  for request in requests { expect send(connection, request) == "OK" }
}

pub fn sign_in(connection: Str) { expect send(connection, "AUTH {token}") == "OK" }

pub fn report(arguments: Str) {
  expect send("loader", "REPORT {arguments}").starts_with("OK ")
}

// Returns a listing without its first line.
pub fn rows(connection: Str, request: Str) -> List<Text> {
  lines = send(connection, request).lines().map(line => "{line}")
  expect lines[0].starts_with("OK ")
  copy lines[1..]
}

// Returns the value of a row's `name=value`.
pub fn field(row: Str, name: Str) -> Text? {
  row.words().filter_map(word => word.strip_prefix("{name}=")).first().map(value => "{value}")
}

// Returns each row of SOURCES as "party counted+guessed+projected+assumed".
pub fn sources_of(region: Str, connection: Str = "loader") -> List<Text> {
  rows(connection, "SOURCES {region}").map(row => {
    parts = ["counted", "guessed", "projected", "assumed"].filter_map(name => field(row, name))
    expect field(row, "votes")?.to_int() == parts.filter_map(part => part.to_int()).sum()
    "{field(row, "party") else ""} {parts.join("+")}"
  })
}

// Returns just those fields of each row.
pub fn columns(request: Str, names: [Str], connection: Str = "loader") -> List<Text> {
  rows(connection, request).map(row => names.filter_map(name => field(row, name)).join(" "))
}

// Loads the reports from README.md, and pins them on the connection called "reader".
pub fn load_example() {
  report("n1 1 heron=100 ada=150 ben=250 dev=200 eli=100 fay=90")
  report("s1 1 gus=40 hana=20 ivo=50")
  expect send("reader", "PIN") == "OK count=2"
}
