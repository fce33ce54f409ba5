import server/scenarios { checkpoint, main_host, send_sigterm, start, wait, write_bytes }
import ./helpers { example_election, loaders_setting, send, sign_in, with_server }

with scenarios

fn start_with(file: Str) { start(["--listen", "127.0.0.1:8090", "--election", file]) }

test "the election can be changed only until the first report" {
  other_election = example_election.replace(`"n1"`, `"n0"`)
  files = [("first.json", example_election.bytes), ("second.json", other_election.bytes)]
  scenarios.run(main, autostart: false, settings: [loaders_setting], files: files, () => {
    start_with("first.json")
    start_with("second.json")
    sign_in("loader")
    expect send("loader", "REPORT n0 1 ada=7") == "OK count=1 report=added"
    send_sigterm()

    since = checkpoint()
    start_with("first.json")
    expect since.exit_codes() == [2]
    expect since.was_logged("a different election file")
  })
}

test "a shutdown doesn't wait for an idle client" {
  with_server(() => {
    expect send("loader", "REPORT n1 1") == "OK count=1 report=added"
    since = checkpoint()
    send_sigterm()
    expect since.exit_codes() == [0]
    expect checkpoint().at - since.at < 1000
  })
}

test "a line that's too long closes the connection" {
  with_server(() => {
    expect send("loader", "REPORT n1 1 ada={"0".repeat(256 << 10)}") == "ERR too-long"
    expect send("reader", "PIN") == "OK count=0"
  })
}

test "a line of 256 KiB is read" {
  with_server(() => {
    request = "REPORT n1 1 ada=7".pad_end(256 << 10)
    expect send("loader", request) == "OK count=1 report=added"
    expect send("loader", "{request} ") == "ERR too-long"
  })
}

test "a connection keeps its pin for 15 idle minutes, and is then closed" {
  with_server(() => {
    expect send("reader", "PIN") == "OK count=0"
    wait(14m + 50s)
    expect send("reader", "REGIONS").starts_with("OK count=0 ")
    wait(15m + 10s)
    expect write_bytes("reader", "", 1s).is_closed()
  })
}

// Starts the server with this value of LOADERS, which lists those tokens.
fn start_with_loaders(loaders: Str, tokens: [Text], is_refused: Bool) {
  files = [("election.json", example_election.bytes)]
  scenarios.run(main, autostart: false, settings: ["LOADERS={loaders}"], files: files, () => {
    since = checkpoint()
    start_with("election.json")
    for token in tokens { expect not since.was_logged(token) }
    if is_refused {
      expect since.exit_codes() == [2]
      expect since.was_logged("at least 16 bytes")
      expect since.output() == ""
    } else {
      for token in tokens { expect send("loader", "AUTH {token}") == "OK" }
    }

    expect main_host().edit_disk(disk => disk.is_folder("data")) == not is_refused
  })
}

test "the server doesn't start if a token is under 16 bytes" {
  (long, short) = ("0123456789abcdef", "0123456789abcde")
  start_with_loaders("desk:{long},annex:{short}", [long, short], is_refused: true)
}

test "a token of 16 bytes is long enough" {
  start_with_loaders("desk:0123456789abcdef", ["0123456789abcdef"], is_refused: false)
}
