import json
import sim
import server/scenarios {
  checkpoint, run_command, send_sigterm, start, wait, write_bytes, write_file,
}
import ./helpers {
  baseline_flags, complaint_about, example_baseline, example_election, expect_replies, flags,
  has_folder, load_example, refused_start, send, sign_in, with_machine, with_server,
}

with scenarios

const readme: Str = embed "../README.md"

test "the example in README.md runs as shown" {
  with_machine(loaders: "desk:change-this-made-up-token", () => {
    start(flags + baseline_flags)
    exchanges = readme.split_text("\n    > ").list()
    expect exchanges.size > 1
    for exchange in exchanges[1..] {
      lines = exchange.cut_text("\n\n").0.lines().map(line => line.trim())
      expect send("newcomer", lines[0]) == lines[1..].join("\n")
    }
  })
}

test "the election can be changed only until the first report" {
  with_machine(() => {
    start(flags)
    write_file("election.json", example_election.replace(`"n1"`, `"n0"`))
    start(flags)
    sign_in("loader")
    expect send("loader", "REPORT n0 1 ada=7") == "OK count=1 report=added"
    send_sigterm()

    write_file("election.json", example_election)
    expect refused_start(flags, exit_code: 2).contains("a different election file")
  })
}

test "a refusal isn't remembered, and withdrawing everything doesn't free the data folder" {
  with_server(() => {
    expect_replies("loader", [
      ("WITHDRAW n1 1", "ERR not-reported"),
      ("REPORT n1 1 ada=7", "OK count=1 report=added"),
      ("WITHDRAW n1 1", "OK count=2 report=withdrawn"),
    ])
    send_sigterm()

    write_file("election.json", example_election.replace("Ivo Hedge", "Ivo Hedges"))
    expect refused_start(flags, exit_code: 2).contains("a different election file")

    write_file("election.json", example_election)
    start(flags)
    expect send("reader", "PIN") == "OK count=2"
  })
}

test "a missing file is named, and the server doesn't listen or make a data folder" {
  (election, baseline) = each(("missing.json", "baseline.json"), ("election.json", "missing.json"))
  with_machine(() => {
    arguments: List<Text> = [
      "--listen",
      "127.0.0.1:8090",
      "--election",
      election,
      "--baseline",
      baseline,
      "--data",
      "new-folder",
    ]
    expect refused_start(arguments, exit_code: 1).contains("missing.json")
    expect not has_folder("new-folder")
  })
}

test "a second server on the same data folder exits, and the first carries on" {
  with_server(() => {
    load_example()
    expect run_command("--listen 127.0.0.1:8091 --election election.json").exit_code == 3
    expect send("loader", "REPORT n2 1 dev=1") == "OK count=3 report=added"
  })
}

test "the operator is told a mistake's field and problem in plain words" {
  (right, wrong, problem) = each(
    (`"share": 10,`, `"share": 101,`, "national_threshold: must be a fraction from 0 to 1"),
    (`"south"`, `"South"`, "regions[1].id: must be 1 to 32 lower-case letters, digits or hyphens"),
    (`"seats": 2,`, "", "regions[1].seats: is needed"),
    (`"seats": 2,`, `"seats": 2,,`, "must be JSON, but has a syntax error at line 31, column 18"),
    (`"s2"`, `"n1"`, "n1 appears twice among the precincts"),
  )
  expect complaint_about(example_election.replace(right, wrong), example_baseline)
    == "error: can't use the election file: {problem}"
}

test "a file's control characters are never printed raw" {
  name = json.quote("a{each("\u{1b}", "\n", "\r", "\u{7f}", "\u{9b}", "\u{202e}")}z")
  (election, baseline) = each(
    (example_election.replace(`"seats"`, name), example_baseline),
    (example_election.replace(`"seats"`, "{name}: 1, {name}"), example_baseline),
    (example_election.replace(`"dhondt"`, name), example_baseline),
    (example_election, example_baseline.replace(`"s1"`, name)),
    (example_election, example_baseline.replace(`"otter"`, name)),
  )
  complaint = complaint_about(election, baseline)
  expect complaint.contains("can't use the ")
  expect not complaint.char_list().any(c => c.is_unsafe_to_print())
}

test "a shutdown doesn't wait for an idle client" {
  with_server(() => {
    expect send("loader", "REPORT n1 1") == "OK count=1 report=added"
    since = checkpoint()
    send_sigterm()
    expect since.exit_codes() == [0]
    expect checkpoint().at - since.at < 1000
  })
}

test "a line may end with a carriage return, but its command has to be in upper case" {
  with_server(() => {
    expect_replies("desk", [
      ("AUTH {helpers.token}\r", "OK"),
      ("REPORT n1 1 heron=100 ada=150 ben=250 dev=200 eli=100 fay=90\r", "OK count=1 report=added"),
      ("REPORT s1 1 gus=40 hana=20 ivo=50\r", "OK count=2 report=added"),
      ("PIN\r", "OK count=2"),
    ])
    reply = write_bytes("desk", "pin\r\n", 1s)
    expect reply.bytes() == "ERR unknown-command\n"
    expect reply.is_closed()
  })
}

test "a line that's too long closes the connection" {
  with_server(() => {
    expect send("loader", "REPORT n1 1 ada={"0".repeat(256 << 10)}") == "ERR too-long"
    expect send("reader", "PIN") == "OK count=0"
  })
}

test "a line of 256 KiB is read" {
  with_server(() => {
    request = "REPORT n1 1 ada=7".pad_end(256 << 10)
    expect send("loader", request) == "OK count=1 report=added"
    expect send("loader", "{request} ") == "ERR too-long"
  })
}

test "a connection keeps its pin for 15 idle minutes, and is then closed" {
  with_server(() => {
    expect send("reader", "PIN") == "OK count=0"
    wait(14m + 50s)
    expect send("reader", "REGIONS").starts_with("OK count=0 ")
    wait(15m + 10s)
    expect write_bytes("reader", "", 1s).is_closed()
  })
}

// Starts the server with this value of LOADERS, which lists those tokens.
fn start_with_loaders(loaders: Str, tokens: [Text], is_refused: Bool) {
  arguments = flags + ["--data", "new-folder"]
  with_machine(loaders: loaders, () => {
    since = checkpoint()
    if is_refused {
      expect refused_start(arguments, exit_code: 2).contains("at least 16 bytes")
    } else {
      start(arguments)
      for token in tokens { expect send("loader", "AUTH {token}") == "OK" }
    }

    for token in tokens { expect not since.was_logged(token) }
    expect has_folder("new-folder") == not is_refused
  })
}

test "the server doesn't start if a token is under 16 bytes" {
  (long, short) = ("0123456789abcdef", "0123456789abcde")
  start_with_loaders("desk:{long},annex:{short}", [long, short], is_refused: true)
}

test "a token of 16 bytes is long enough" {
  start_with_loaders("desk:0123456789abcdef", ["0123456789abcdef"], is_refused: false)
}

type Form = pairs | plain_json | escaped_json

// Its size is near the limit, and it has characters that could be miscounted or taken for syntax.
fn random_token(number: Int, form: Form) -> Text {
  characters = (if form is :pairs { `x:é {}\` } else { `x:é {}\,"` }).char_list()
  size = sim.one_of([6, 15, 16, 16, 17, 30])
  var token = "#{number}"
  while token.size < size - 2 { token.push_char(sim.one_of(characters)) }
  token + "#".repeat(size - token.size)
}

fn Form.entry(self, name: Str, token: Str) -> Text {
  match self {
    :pairs => "{name}:{token}"
    :plain_json => "{json.quote(token)}:\"{name}\""
    :escaped_json => "\"{token.char_list().map(c => "\\u{Int(c).hex(4)}").join("")}\" : \"{name}\""
  }
}

test "in any form of LOADERS, the server starts exactly if no token is under 16 bytes" (
  form: Form,
) {
  tokens = List.filled_by(1 + Sim.below(3), number => random_token(number, form))
  entries = tokens.map(token => form.entry("n".repeat(sim.one_of([1, 20])), token)).join(",")
  margin = sim.one_of(["", " ", "\n\t"])
  loaders = if form is :pairs { entries } else { "{margin}\{{entries}}{margin}" }
  start_with_loaders(loaders, tokens, is_refused: tokens.any(token => token.size < 16))
}
