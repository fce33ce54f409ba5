import tasks
import server/scenarios { DiskFault, power_loss, set_disk_fault, start, write_bytes }
import ./helpers { send, sign_in, with_server }

with scenarios

test "a higher version replaces a report, and the same one again changes nothing" {
  with_server(() => {
    expect send("loader", "REPORT n1 1 heron=5 ada=7") == "OK count=1 report=added"
    expect send("loader", "REPORT n2 4") == "OK count=2 report=added"
    expect send("loader", "REPORT n1 1 ada=7 dev=0 heron=5") == "OK count=1 report=repeated"
    expect send("loader", "REPORT n1 1 heron=5 ada=8") == "ERR conflict"
    expect send("loader", "REPORT n1 3 ada=8") == "OK count=3 report=replaced"
    expect send("loader", "REPORT n1 2 ada=9") == "ERR stale 3"
    expect send("loader", "REPORT n1 1 heron=5 ada=7") == "ERR stale 3"
  })
}

test "a version that jumps too far is refused, and the precinct can still be corrected" {
  with_server(() => {
    expect send("loader", "REPORT n1 9223372036854775807 ada=1") == "ERR version-jump 0"
    expect send("loader", "REPORT n1 1 ada=7") == "OK count=1 report=added"
    for (request, reply) in [
      ("REPORT n3 10000000000001 ada=1", "ERR version-jump 0"),
      ("REPORT n1 9223372036854775807 ada=1", "ERR version-jump 1"),
      ("REPORT n1 10000000000002 ada=1", "ERR version-jump 1"),
      ("REPORT n1 10000000000002 gus=1", "ERR no-such-choice gus"),
      ("REPORT n9 10000000000002 ada=1", "ERR no-such-precinct n9"),
      ("REPORT n1 10000000000001 ada=1", "OK count=2 report=replaced"),
      ("REPORT n1 10000000000002 ada=2", "OK count=3 report=replaced"),
      ("REPORT n1 10000000000002 ada=2", "OK count=3 report=repeated"),
      ("REPORT n3 10000000000000 ada=1", "OK count=4 report=added"),
    ] {
      expect send("loader", request) == reply
    }
  })
}

test "a bad report is told why, and makes no count" {
  with_server(() => {
    for (request, reply) in [
      ("REPORT n1", "bad-arguments"),
      ("REPORT n1 0", "bad-arguments"),
      ("REPORT N1 1", "bad-arguments"),
      ("REPORT n1 1 ada", "bad-arguments"),
      ("REPORT n1 1 ada=-1", "bad-arguments"),
      ("REPORT n1 1 ada=99999999999999999999", "bad-arguments"),
      ("REPORT n1 1 ada=1000000000 ben=1", "too-many-votes"),
      ("REPORT n1 1 ada=1 ada=1", "repeated-choice ada"),
      ("REPORT n9 1 ada=1", "no-such-precinct n9"),
      ("REPORT s1 1 gus=1 ada=1", "no-such-choice ada"),
      ("REPORT s1 1 heron=1", "no-such-choice heron"),
    ] {
      expect send("loader", request) == "ERR {reply}"
    }

    expect send("loader", "REPORT n1 1 ada=1000000000") == "OK count=1 report=added"
  })
}

test "a line that isn't a command closes the connection, and the lines after it aren't run" {
  with_server(() => {
    reply = write_bytes("loader", "{each("HELLO", "")}\nREPORT n1 1\n", 1s)
    expect reply.bytes() == "ERR unknown-command\n"
    expect reply.is_closed()
    sign_in("other")
    expect send("other", "REPORT n1 1") == "OK count=1 report=added"
  })
}

test "a confirmed report survives a power failure" {
  with_server(() => {
    expect send("loader", "REPORT n1 1 ada=7") == "OK count=1 report=added"
    power_loss()
    start([])
    sign_in("after")
    expect send("after", "REPORT n1 1 ada=7") == "OK count=1 report=repeated"
  })
}

test "when three loaders send one correction at once, it's applied once" {
  with_server(() => {
    expect send("loader", "REPORT n1 1 ada=7") == "OK count=1 report=added"
    for i in 0..3 { sign_in("loader-{i}") }
    replies = simulate(only: [], () => {
      tasks.map_index(3, i => send("loader-{i}", "REPORT n1 2 ada=9"))
    })

    expect replies.sorted()
      == ["OK count=2 report=repeated", "OK count=2 report=repeated", "OK count=2 report=replaced"]
  })
}

test "only a loader can report, and a wrong token closes the connection" {
  with_server(() => {
    expect send("stranger", "REPORT n1 1 ada=7") == "ERR not-a-loader"
    reply = write_bytes("stranger", "AUTH guess\nREPORT n1 1 ada=7\n", 1s)
    expect reply.bytes() == "ERR bad-token\n"
    expect reply.is_closed()
    expect send("loader", "REPORT n1 1 ada=8") == "OK count=1 report=added"
  })
}

test "a report whose sync fails is unconfirmed, and one that finds the disk full is unavailable" {
  (fault, reply) = each((DiskFault.error, "ERR unconfirmed"), (DiskFault.full, "ERR unavailable"))
  with_server(() => {
    expect send("loader", "REPORT n1 1 ada=7") == "OK count=1 report=added"
    set_disk_fault(fault)
    expect send("loader", "REPORT n1 2 ada=9") == reply
  })
}

test "each reply is sent as soon as it's ready, even if more reports wait behind it" {
  with_server(() => {
    set_disk_fault(:slow(1s))
    requests = "PIN\nREPORT n1 1\nREPORT n2 1\nREPORT n3 1\n"
    expect write_bytes("loader", requests, 10s).bytes().utf8_lossy() == "OK count=0\n"
    for count in 1..=3 {
      expect write_bytes("loader", "", 10s).bytes() == "OK count={count} report=added\n"
    }
  })
}

test "a loader can sign in with a token of several words" {
  with_server(() => {
    start(["LOADERS=desk:four made up words"])
    expect send("desk", "AUTH four made up words") == "OK"
  })
}

test "a token that's nearly right is refused" {
  with_server(() => {
    start(["LOADERS=desk:four made up words"])
    for guess in ["four", "Four made up words", "four  made up words", "four made up words too"] {
      expect send(guess, "AUTH {guess}") == "ERR bad-token"
    }
  })
}
