import json
import sim
import server/scenarios { checkpoint, send_sigterm, start, wait, write_bytes, write_file }
import ./helpers {
  complaint_about, example_baseline, example_election, flags, has_folder, refused_start, send,
  sign_in, with_machine, with_server,
}

with scenarios

test "the election can be changed only until the first report" {
  with_machine(() => {
    start(flags)
    write_file("election.json", example_election.replace(`"n1"`, `"n0"`))
    start(flags)
    sign_in("loader")
    expect send("loader", "REPORT n0 1 ada=7") == "OK count=1 report=added"
    send_sigterm()

    write_file("election.json", example_election)
    expect refused_start(flags, exit_code: 2).contains("a different election file")
  })
}

test "the operator is told a mistake's field and problem in plain words" {
  (right, wrong, problem) = each(
    (`"share": 10,`, `"share": 101,`, "national_threshold: must be a fraction from 0 to 1"),
    (`"south"`, `"South"`, "regions[1].id: must be 1 to 32 lower-case letters, digits or hyphens"),
    (`"seats": 2,`, "", "regions[1].seats: is needed"),
    (`"seats": 2,`, `"seats": 2,,`, "must be JSON, but has a syntax error at line 31, column 18"),
    (`"s2"`, `"n1"`, "n1 appears twice among the precincts"),
  )
  expect complaint_about(example_election.replace(right, wrong), example_baseline)
    == "error: can't use the election file: {problem}"
}

test "a file's control characters are never printed raw" {
  name = json.quote("a{each("\u{1b}", "\n", "\r", "\u{7f}", "\u{9b}", "\u{202e}")}z")
  (election, baseline) = each(
    (example_election.replace(`"seats"`, name), example_baseline),
    (example_election.replace(`"seats"`, "{name}: 1, {name}"), example_baseline),
    (example_election.replace(`"dhondt"`, name), example_baseline),
    (example_election, example_baseline.replace(`"s1"`, name)),
    (example_election, example_baseline.replace(`"otter"`, name)),
  )
  complaint = complaint_about(election, baseline)
  expect complaint.contains("can't use the ")
  expect not complaint.char_list().any(c => c.is_unsafe_to_print())
}

test "a shutdown doesn't wait for an idle client" {
  with_server(() => {
    expect send("loader", "REPORT n1 1") == "OK count=1 report=added"
    since = checkpoint()
    send_sigterm()
    expect since.exit_codes() == [0]
    expect checkpoint().at - since.at < 1000
  })
}

test "a line that's too long closes the connection" {
  with_server(() => {
    expect send("loader", "REPORT n1 1 ada={"0".repeat(256 << 10)}") == "ERR too-long"
    expect send("reader", "PIN") == "OK count=0"
  })
}

test "a line of 256 KiB is read" {
  with_server(() => {
    request = "REPORT n1 1 ada=7".pad_end(256 << 10)
    expect send("loader", request) == "OK count=1 report=added"
    expect send("loader", "{request} ") == "ERR too-long"
  })
}

test "a connection keeps its pin for 15 idle minutes, and is then closed" {
  with_server(() => {
    expect send("reader", "PIN") == "OK count=0"
    wait(14m + 50s)
    expect send("reader", "REGIONS").starts_with("OK count=0 ")
    wait(15m + 10s)
    expect write_bytes("reader", "", 1s).is_closed()
  })
}

// Starts the server with this value of LOADERS, which lists those tokens.
fn start_with_loaders(loaders: Str, tokens: [Text], is_refused: Bool) {
  arguments = flags + ["--data", "new-folder"]
  with_machine(loaders: loaders, () => {
    since = checkpoint()
    if is_refused {
      expect refused_start(arguments, exit_code: 2).contains("at least 16 bytes")
    } else {
      start(arguments)
      for token in tokens { expect send("loader", "AUTH {token}") == "OK" }
    }

    for token in tokens { expect not since.was_logged(token) }
    expect has_folder("new-folder") == not is_refused
  })
}

test "the server doesn't start if a token is under 16 bytes" {
  (long, short) = ("0123456789abcdef", "0123456789abcde")
  start_with_loaders("desk:{long},annex:{short}", [long, short], is_refused: true)
}

test "a token of 16 bytes is long enough" {
  start_with_loaders("desk:0123456789abcdef", ["0123456789abcdef"], is_refused: false)
}

type Form = pairs | plain_json | escaped_json

// Its size is near the limit, and it has characters that could be miscounted or taken for syntax.
fn random_token(number: Int, form: Form) -> Text {
  characters = (if form is :pairs { `x:é {}\` } else { `x:é {}\,"` }).char_list()
  size = sim.one_of([6, 15, 16, 16, 17, 30])
  var token = "#{number}"
  while token.size < size - 2 { token.push_char(sim.one_of(characters)) }
  token + "#".repeat(size - token.size)
}

fn Form.entry(self, name: Str, token: Str) -> Text {
  match self {
    :pairs => "{name}:{token}"
    :plain_json => "{json.quote(token)}:\"{name}\""
    :escaped_json => "\"{token.char_list().map(c => "\\u{Int(c).hex(4)}").join("")}\" : \"{name}\""
  }
}

test "in any form of LOADERS, the server starts exactly if no token is under 16 bytes" (
  form: Form,
) {
  tokens = List.filled_by(1 + Sim.below(3), number => random_token(number, form))
  entries = tokens.map(token => form.entry("n".repeat(sim.one_of([1, 20])), token)).join(",")
  margin = sim.one_of(["", " ", "\n\t"])
  loaders = if form is :pairs { entries } else { "{margin}\{{entries}}{margin}" }
  start_with_loaders(loaders, tokens, is_refused: tokens.any(token => token.size < 16))
}
