import tasks
import server/scenarios { DiskFault, kill, power_loss, set_disk_fault, start, write_bytes }
import ./helpers {
  columns, expect_replies, report, rows, send, sign_in, sources_of, with_baseline, with_server,
}

with scenarios

test "a higher version replaces a report, and the same one again changes nothing" {
  with_server(() => {
    expect send("loader", "REPORT n1 1 heron=5 ada=7") == "OK count=1 report=added"
    expect send("loader", "REPORT n2 4") == "OK count=2 report=added"
    expect send("loader", "REPORT n1 1 ada=7 dev=0 heron=5") == "OK count=1 report=repeated"
    expect send("loader", "REPORT n1 1 heron=5 ada=8") == "ERR conflict"
    expect send("loader", "REPORT n1 3 ada=8") == "OK count=3 report=replaced"
    expect send("loader", "REPORT n1 2 ada=9") == "ERR stale 3"
    expect send("loader", "REPORT n1 1 heron=5 ada=7") == "ERR stale 3"
  })
}

test "a version that jumps too far is refused, and the precinct can still be corrected" {
  with_server(() => {
    expect send("loader", "REPORT n1 9223372036854775807 ada=1") == "ERR version-jump 0"
    expect send("loader", "REPORT n1 1 ada=7") == "OK count=1 report=added"
    expect_replies("loader", [
      ("REPORT n3 10000000000001 ada=1", "ERR version-jump 0"),
      ("REPORT n1 9223372036854775807 ada=1", "ERR version-jump 1"),
      ("REPORT n1 10000000000002 ada=1", "ERR version-jump 1"),
      ("REPORT n1 10000000000002 gus=1", "ERR no-such-choice gus"),
      ("REPORT n9 10000000000002 ada=1", "ERR no-such-precinct n9"),
      ("REPORT n1 10000000000001 ada=1", "OK count=2 report=replaced"),
      ("REPORT n1 10000000000002 ada=2", "OK count=3 report=replaced"),
      ("REPORT n1 10000000000002 ada=2", "OK count=3 report=repeated"),
      ("REPORT n3 10000000000000 ada=1", "OK count=4 report=added"),
    ])
  })
}

test "a bad report is told why, and makes no count" {
  with_server(() => {
    expect_replies("loader", [
      ("REPORT n1", "ERR bad-arguments"),
      ("REPORT n1 0", "ERR bad-arguments"),
      ("REPORT N1 1", "ERR bad-arguments"),
      ("REPORT n1 1 ada", "ERR bad-arguments"),
      ("REPORT n1 1 ada=-1", "ERR bad-arguments"),
      ("REPORT n1 1 ada=99999999999999999999", "ERR bad-arguments"),
      ("REPORT n1 1 ada=1000000000 ben=1", "ERR too-many-votes"),
      ("REPORT n1 1 ada=1 ada=1", "ERR repeated-choice ada"),
      ("REPORT n9 1 ada=1", "ERR no-such-precinct n9"),
      ("REPORT s1 1 gus=1 ada=1", "ERR no-such-choice ada"),
      ("REPORT s1 1 heron=1", "ERR no-such-choice heron"),
    ])

    expect send("loader", "REPORT n1 1 ada=1000000000") == "OK count=1 report=added"
  })
}

test "a line that isn't a command closes the connection, and the lines after it aren't run" {
  with_server(() => {
    reply = write_bytes("loader", "{each("HELLO", "")}\nREPORT n1 1\n", 1s)
    expect reply.bytes() == "ERR unknown-command\n"
    expect reply.is_closed()
    sign_in("other")
    expect send("other", "REPORT n1 1") == "OK count=1 report=added"
  })
}

test "a confirmed report survives a power failure" {
  with_server(() => {
    expect send("loader", "REPORT n1 1 ada=7") == "OK count=1 report=added"
    power_loss()
    start([])
    sign_in("after")
    expect send("after", "REPORT n1 1 ada=7") == "OK count=1 report=repeated"
  })
}

test "when three loaders send one correction at once, it's applied once" {
  with_server(() => {
    expect send("loader", "REPORT n1 1 ada=7") == "OK count=1 report=added"
    for i in 0..3 { sign_in("loader-{i}") }
    replies = simulate(only: [], () => {
      tasks.map_index(3, i => send("loader-{i}", "REPORT n1 2 ada=9"))
    })

    expect replies.sorted()
      == ["OK count=2 report=repeated", "OK count=2 report=repeated", "OK count=2 report=replaced"]
  })
}

test "only a loader can report, and a wrong token closes the connection" {
  with_server(() => {
    expect send("stranger", "REPORT n1 1 ada=7") == "ERR not-a-loader"
    reply = write_bytes("stranger", "AUTH guess\nREPORT n1 1 ada=7\n", 1s)
    expect reply.bytes() == "ERR bad-token\n"
    expect reply.is_closed()
    expect send("loader", "REPORT n1 1 ada=8") == "OK count=1 report=added"
  })
}

test "a report whose sync fails is unconfirmed, and one that finds the disk full is unavailable" {
  (fault, reply) = each((DiskFault.error, "ERR unconfirmed"), (DiskFault.full, "ERR unavailable"))
  with_server(() => {
    expect send("loader", "REPORT n1 1 ada=7") == "OK count=1 report=added"
    set_disk_fault(fault)
    expect send("loader", "REPORT n1 2 ada=9") == reply
  })
}

test "each reply is sent as soon as it's ready, even if more reports wait behind it" {
  with_server(() => {
    set_disk_fault(:slow(1s))
    requests = "PIN\nREPORT n1 1\nREPORT n2 1\nREPORT n3 1\n"
    expect write_bytes("loader", requests, 10s).bytes().utf8_lossy() == "OK count=0\n"
    for count in 1..=3 {
      expect write_bytes("loader", "", 10s).bytes() == "OK count={count} report=added\n"
    }
  })
}

test "a loader can sign in with a token of several words" {
  with_server(() => {
    start(["LOADERS=desk:four made up words"])
    expect send("desk", "AUTH four made up words") == "OK"
  })
}

test "a token that's nearly right is refused" {
  with_server(() => {
    start(["LOADERS=desk:four made up words"])
    for guess in ["four", "Four made up words", "four  made up words", "four made up words too"] {
      expect send(guess, "AUTH {guess}") == "ERR bad-token"
    }
  })
}

// ## Withdrawals

// Each of these makes the next count, with that word in its reply.
const mistakes: List<(Text, Text)> = [
  ("REPORT n1 1 heron=100 ada=150 ben=250 dev=200 eli=100 fay=90", "added"),
  ("REPORT n2 1 ada=100 dev=900 fay=60", "added"),
  ("WITHDRAW n2 1", "withdrawn"),
  ("REPORT n2 2 ada=40 dev=600 fay=30", "added"),
  ("REPORT s1 1 gus=40", "added"),
  ("REPORT s1 2 gus=45", "replaced"),
  ("WITHDRAW s1 2", "withdrawn"),
  ("REPORT s2 1", "added"),
  ("WITHDRAW s2 1", "withdrawn"),
]

// Makes those counts, and pins the last.
fn make_counts(first: Int, last: Int) {
  for count in first..=last {
    (request, effect) = mistakes[count - 1]
    expect send("loader", request) == "OK count={count} report={effect}"
  }

  expect send("loader", "PIN") == "OK count={last}"
}

test "a withdrawn report leaves the totals, but stays in the counts before" {
  with_server(() => {
    make_counts(1, 3)
    expect columns("REGIONS", ["reported", "votes"]) == ["1 890", "0 0"]
    expect columns("PARTIES north", ["votes", "seats"]) == ["500 2", "300 1", "90 0"]
    expect rows("loader", "PRECINCTS north")[1] == "precinct=n2 version=0 votes=0"
    expect send("loader", "PRECINCT n2") == "ERR not-reported"

    expect send("loader", "PIN 2") == "OK count=2"
    expect columns("REGIONS", ["reported", "votes"]) == ["2 1950", "0 0"]
    expect rows("loader", "PRECINCTS north")[1] == "precinct=n2 version=1 votes=1060"
  })
}

test "a withdrawn precinct is projected or guessed until it reports again" {
  with_baseline(() => {
    make_counts(1, 3)
    expect send("loader", "PROJECT on") == "OK"
    expect sources_of("north") == ["heron 500+0+378+0", "otter 300+0+900+0", "wren 90+0+110+0"]
    expect send("loader", "GUESS n2 cleo=700 otter=100") == "OK"
    expect sources_of("north")[0] == "heron 500+700+128+0"
    expect rows("loader", "GUESSES") == ["precinct=n2 votes=800 used=true"]

    make_counts(4, 4)
    expect columns("REGIONS", ["reported", "votes"])[0] == "2 1560"
    expect sources_of("north") == ["heron 540+0+92+0", "otter 900+0+300+0", "wren 120+0+40+0"]
    expect rows("loader", "GUESSES") == ["precinct=n2 votes=800 used=false"]
  })
}

test "a bad withdrawal is told the first reason, and makes no count" {
  with_server(() => {
    make_counts(1, 4)
    expect_replies("loader", [
      ("WITHDRAW n2 3", "ERR wrong-version 2"),
      ("WITHDRAW n2 1", "ERR wrong-version 2"),
      ("WITHDRAW n2 9223372036854775807", "ERR wrong-version 2"),
      ("WITHDRAW n3 1", "ERR not-reported"),
      ("WITHDRAW zz 1", "ERR no-such-precinct zz"),
      ("WITHDRAW", "ERR bad-arguments"),
      ("WITHDRAW n2", "ERR bad-arguments"),
      ("WITHDRAW n2 0", "ERR bad-arguments"),
      ("WITHDRAW N2 2", "ERR bad-arguments"),
      ("WITHDRAW n2 2 ada=40", "ERR bad-arguments"),
      ("WITHDRAW n2 2 limit=1", "ERR bad-arguments"),
    ])
    expect_replies("stranger", [
      ("WITHDRAW n2 2", "ERR not-a-loader"),
      ("WITHDRAW zz 1", "ERR not-a-loader"),
      ("WITHDRAW zz 0", "ERR bad-arguments"),
    ])

    expect send("loader", "PIN") == "OK count=4"
  })
}

test "withdrawing a correction doesn't bring back the report before it" {
  with_server(() => {
    make_counts(1, 7)
    expect rows("loader", "REGIONS")[1]
      == "region=south precincts=2 reported=0 seats=2 filled=0 votes=0"
    for version in 1..=2 {
      expect send("loader", "WITHDRAW s1 {version}") == "ERR not-reported"
    }
  })
}

test "an empty report sets a pace until it's withdrawn" {
  with_baseline(() => {
    expect send("loader", "PROJECT on") == "OK"
    make_counts(1, 8)
    expect sources_of("south") == ["otter 0+0+0+0", "wren 0+0+0+0"]
    make_counts(9, 9)
    expect sources_of("south") == ["otter 0+0+135+0", "wren 0+0+160+0"]
  })
}

test "a confirmed withdrawal survives a kill or a power failure" {
  loses_power = each(false, true)
  with_baseline(() => {
    make_counts(1, 9)
    if loses_power { power_loss() } else { kill() }
    start([])
    expect send("after", "PIN") == "OK count=9"
    expect rows("after", "REGIONS") == [
      "region=north precincts=3 reported=2 seats=3 filled=3 votes=1560",
      "region=south precincts=2 reported=0 seats=2 filled=0 votes=0",
    ]
    expect send("after", "PROJECT on") == "OK"
    expect sources_of("south", "after") == ["otter 0+0+135+0", "wren 0+0+160+0"]
  })
}

test "after a withdrawal, a report needs a higher version, whatever its numbers" {
  with_server(() => {
    expect_replies("loader", [
      ("REPORT n2 1 ada=1", "OK count=1 report=added"),
      ("REPORT n2 5 ada=2", "OK count=2 report=replaced"),
      ("WITHDRAW n2 5", "OK count=3 report=withdrawn"),
      ("REPORT n2 5 ada=2 dev=0", "ERR withdrawn 5"),
      ("REPORT n2 1 ada=1", "ERR withdrawn 5"),
      ("REPORT n2 1 ada=3", "ERR withdrawn 5"),
      ("REPORT n2 1 gus=3", "ERR no-such-choice gus"),
      ("REPORT n2 10000000000006 ada=3", "ERR version-jump 5"),
      ("REPORT n2 7 ada=3", "OK count=4 report=added"),
      ("REPORT n2 7 ada=3", "OK count=4 report=repeated"),
      ("REPORT n2 7 ada=1", "ERR conflict"),
      ("REPORT n2 5 ada=2", "ERR stale 7"),
      ("REPORT n2 10000000000008 ada=3", "ERR version-jump 7"),
      ("WITHDRAW n2 5", "ERR wrong-version 7"),
      ("WITHDRAW n2 7", "OK count=5 report=withdrawn"),
      ("REPORT n2 6 ada=2", "ERR withdrawn 7"),
      ("REPORT n2 8 ada=2", "OK count=6 report=added"),
      ("REPORT n3 5 ada=2", "OK count=7 report=added"),
    ])
  })
}

test "after a withdrawal, no late request undoes the real result" {
  with_server(() => {
    expect_replies("loader", [
      ("REPORT n2 1 ada=5", "OK count=1 report=added"),
      ("WITHDRAW n2 1", "OK count=2 report=withdrawn"),
      ("REPORT n2 1 dev=600", "ERR withdrawn 1"),
      ("REPORT n2 1 ada=5", "ERR withdrawn 1"),
      ("REPORT n2 2 dev=600", "OK count=3 report=added"),
      ("WITHDRAW n2 1", "ERR wrong-version 2"),
      ("REPORT n2 1 ada=5", "ERR stale 2"),
      ("REPORT n2 2 dev=600", "OK count=3 report=repeated"),
      ("REPORT n3 1 dev=60", "OK count=4 report=added"),
      ("REPORT n3 3 ada=900", "OK count=5 report=replaced"),
      ("REPORT n3 2 ada=5", "ERR stale 3"),
      ("WITHDRAW n3 3", "OK count=6 report=withdrawn"),
    ])

    kill()
    start([])
    sign_in("after")
    expect_replies("after", [
      ("REPORT n3 1 dev=60", "ERR withdrawn 3"),
      ("REPORT n3 2 ada=5", "ERR withdrawn 3"),
      ("PIN", "OK count=6"),
    ])
    expect rows("after", "PRECINCTS north")[2] == "precinct=n3 version=0 votes=0"
    expect_replies("after", [
      ("REPORT n3 4 dev=60", "OK count=7 report=added"),
      ("PIN", "OK count=7"),
    ])
    expect rows("after", "REGIONS")[0]
      == "region=north precincts=3 reported=2 seats=3 filled=2 votes=660"

    expect_replies("after", [
      ("REPORT n1 10000000000000 dev=2", "OK count=8 report=added"),
      ("WITHDRAW n1 10000000000000", "OK count=9 report=withdrawn"),
      ("REPORT n1 20000000000001 dev=2", "ERR version-jump 10000000000000"),
      ("REPORT n1 1 dev=2", "ERR withdrawn 10000000000000"),
      ("REPORT n1 20000000000000 dev=2", "OK count=10 report=added"),
    ])
  })
}
