// Runs the built server on the largest election that it allows: 500,000 precincts, 50,000
// candidates, and 1,000 seats in each region. Loaders and analysts work at once, and then the
// server is killed and started again.
import exec
import io
import net
import settings
import tasks
import server/listener

const token = "made-up-token-for-tests"
const regions = 10
const parties = 200
const list_size = 25
const choices = parties * (list_size + 1)

// Ids are as long as they may be, so a full report is the longest request.
fn id(text: Str) -> Text { text.pad_end(32, '-') }
fn party(number: Int) -> Text { id("p{number}") }
fn precinct(region: Int, number: Int) -> Text { id("r{region}-{number}") }

fn candidates(region: Int, number: Int) -> List<Text> {
  List.filled_by(list_size, place => id("c{region}-{number}-{place}"))
}

fn named(ids: [Text]) -> Text {
  ids.map(each => "\{\"id\":\"{each}\",\"name\":\"{"n".repeat(100)}\"}").join(",")
}

fn region_json(region: Int) -> Text {
  precincts = List.filled_by(50_000, number => "\"{precinct(region, number)}\"")
  lists = List.filled_by(parties, number => {
    "\{\"party\":\"{party(number)}\",\"candidates\":[{named(candidates(region, number))}]}"
  })

  """
    \{"id":"r{region}","seats":1000,"threshold":\{"share":0,"of":1},
    "precincts":[{precincts.join(",")}],"lists":[{lists.join(",")}]}
    """
}

fn election_json() -> Text {
  """
    \{"method":"dhondt","tie_rule":"most_votes","national_threshold":\{"share":1,"of":1000},
    "parties":[{named(List.filled_by(parties, number => party(number)))}],
    "regions":[{List.filled_by(regions, region => region_json(region)).join(",")}]}
    """
}

fn for_every_choice(region: Int, votes: Int) -> Text {
  lists = List.filled_by(parties, number => [party(number)] + candidates(region, number))
  lists.flat_map(ids => ids.map(each => "{each}={votes.zero_pad(10)}")).join(" ")
}

// Sends a request, and checks that the reply contains this text.
fn ask(edit connection: listener.Connection, request: Str, expected: Str) {
  connection.send("{request}\n")
  var reply = connection.read_line(4_096).utf8_lossy()
  rows = reply.cut_text(" rows=").1?.cut(' ').0.to_int() else 0
  for _ in 0..rows { reply.add("\n{connection.read_line(4_096).utf8_lossy()}") }
  if not reply.starts_with("OK") or not reply.contains(expected) {
    panic("{request.first_bytes(60)} got {reply.first_bytes(400)}, and not {expected}")
  }
}

fn with_client(port: net.Port, work: fn(edit listener.Connection) fails listener.EndReason) {
  socket = net.connect("127.0.0.1", port)
  var connection = listener.wrap_outgoing(socket.id(), 60s)
  work(edit connection)
}

// Each of 20 precincts is reported and then corrected.
fn load(port: net.Port, region: Int) {
  with_client(port, loader => {
    ask(edit loader, "AUTH {token}", "OK")
    for (version, votes, effect) in [(1, 7, "added"), (2, 190_000, "replaced")] {
      tally = for_every_choice(region, votes)
      for number in 0..20 {
        ask(edit loader, "REPORT {precinct(region, number)} {version} {tally}", effect)
      }
    }
  })
}

fn analyze(port: net.Port, region: Int) {
  with_client(port, analyst => {
    ask(edit analyst, "PIN 0", "count=0")
    ask(edit analyst, "ASSUME r{region} {for_every_choice(region, 1)}", "OK")
    ask(edit analyst, "ASSUMED limit=1000", "of={choices} ")
    ask(edit analyst, "CHANGES limit=1000", "rows=1000 of=1000 ")
    ask(edit analyst, "AWARDS", "of=0 ")
  })
}

// All the parties tie, so each wins five seats in each region, and the last goes to the last party.
fn check_results(port: net.Port) {
  with_client(port, reader => {
    ask(edit reader, "PIN", "count=400")
    ask(edit reader, "REGIONS", "reported=20 seats=1000 filled=1000 votes={20 * 190_000 * choices}")
    ask(edit reader, "PARTIES limit=1000", "seats=50\n")
    ask(edit reader, "PARTIES r9 limit=1000", "seats=5\n")
    ask(edit reader, "CANDIDATES r9 skip=4000 limit=1000", "rows=1000 of=5000 next=none")
    ask(edit reader, "AWARDS skip=9000 limit=1000", "region=r9 seat=1000 winner={party(199)}/")
    ask(edit reader, "PRECINCTS r9 limit=1000", "version=2 votes={190_000 * choices}")
    ask(edit reader, "PRECINCT {precinct(9, 19)} limit=1000", "version=2 rows=1000 of={choices} ")
    ask(edit reader, "ASSUME r0 {party(0)}=1000000000", "OK")
    ask(edit reader, "WHATIF PARTIES r0", "seats={list_size}\n")
    ask(edit reader, "CHANGES", "of=20 ")
  })
}

fn start_server(port: net.Port) -> exec.Child {
  program = Env.get("PROGRAM") else panic("PROGRAM isn't set")
  command = exec.any_program(program, ["--listen", "127.0.0.1:{port}", "--election", "big.json"])
  loaders = exec.EnvVar { name: "LOADERS", value: "desk:made-up-token-for-tests" }
  :started(server) = exec.start(command, exec.Start {
    output: :pipe,
    error: :inherit,
    settings: [loaders],
  }) else panic("the server didn't start")

  if Exec.stream(server, :output)?.next() is none { panic("the server didn't start") }
  server
}

fn main() {
  port = settings.port("PORT") else panic("PORT isn't set")
  io.save("big.json", election_json())

  first = start_server(port)
  _ = tasks.all(
    () => tasks.map_index(regions, region => load(port, region)),
    () => tasks.map_index(50, analyst => analyze(port, analyst % regions)),
  )
  check_results(port)
  _ = exec.stop(first, :kill, 10s)

  second = start_server(port)
  check_results(port)
  if exec.stop(second, :term, 10s) is not :exited(0) { panic("the server didn't stop cleanly") }
}
