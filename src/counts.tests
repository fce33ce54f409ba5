import tasks
import server/scenarios { power_loss, start }
import ./helpers {
  columns, example_election, expect_replies, report, rows, send, sign_in, with_server,
}

with scenarios

test "a pinned count doesn't move, and anyone can pin it again, even after a restart" {
  with_server(() => {
    report("s1 1 otter=5 gus=7")
    expect send("reader", "PIN") == "OK count=1"
    report("s1 2 gus=8")
    report("s2 1 ivo=100")
    expect_first_count("reader")

    power_loss()
    start([])
    expect send("later", "PIN") == "OK count=3"
    expect rows("later", "REGIONS")[1]
      == "region=south precincts=2 reported=2 seats=2 filled=1 votes=108"
    expect send("later", "PIN 1") == "OK count=1"
    expect_first_count("later")
  })
}

fn expect_first_count(reader: Str) {
  expect send(reader, "REGIONS") == """
    OK count=1 view=published rows=2 of=2 next=none
    region=north precincts=3 reported=0 seats=3 filled=0 votes=0
    region=south precincts=2 reported=1 seats=2 filled=2 votes=12
    """
  expect rows(reader, "PRECINCTS south")
    == ["precinct=s1 version=1 votes=12", "precinct=s2 version=0 votes=0"]
  expect send(reader, "PRECINCT s1 limit=3") == """
    OK count=1 view=published version=1 rows=3 of=5 next=3
    choice=otter votes=5
    choice=gus votes=7
    choice=hana votes=0
    """
  expect send(reader, "PRECINCT s2") == "ERR not-reported"
}

test "pages follow one another to the end of a list" {
  with_server(() => {
    expect send("reader", "PIN") == "OK count=0"
    for (options, page) in [
      ("limit=1", "rows=1 of=3 next=1\nprecinct=n1 version=0 votes=0"),
      ("limit=1 skip=1", "rows=1 of=3 next=2\nprecinct=n2 version=0 votes=0"),
      ("skip=2 limit=1000", "rows=1 of=3 next=none\nprecinct=n3 version=0 votes=0"),
      ("skip=3", "rows=0 of=3 next=none"),
      ("skip=9999999999", "rows=0 of=3 next=none"),
    ] {
      expect send("reader", "PRECINCTS north {options}") == "OK count=0 view=published {page}"
    }
  })
}

test "a page has 100 rows unless it's asked for more" {
  precincts = List.filled_by(1_001, i => "\"p{i}\"").join(",")
  with_server(example_election.replace(`"s1", "s2"`, precincts), () => {
    expect send("reader", "PIN") == "OK count=0"
    expect rows("reader", "PRECINCTS south").size == 100
    expect rows("reader", "PRECINCTS south limit=1000").size == 1_000
  })
}

test "a bad request is told why, and leaves the pin alone" {
  with_server(() => {
    expect send("reader", "REGIONS") == "ERR not-pinned"
    expect send("reader", "PIN") == "OK count=0"
    report("n1 1")
    expect_replies("reader", [
      ("PIN 2", "ERR no-such-count"),
      ("PIN -1", "ERR bad-arguments"),
      ("PIN 1 1", "ERR bad-arguments"),
      ("PRECINCTS", "ERR bad-arguments"),
      ("PRECINCTS west", "ERR no-such-region west"),
      ("PRECINCT w1", "ERR no-such-precinct w1"),
      ("REGIONS north", "ERR bad-arguments"),
      ("REGIONS limit=0", "ERR bad-arguments"),
      ("REGIONS limit=1001", "ERR bad-arguments"),
      ("REGIONS page=2", "ERR bad-arguments"),
    ])

    expect send("reader", "REGIONS").starts_with("OK count=0 ")
  })
}

// Pins the latest count, and checks that the total is the sum of the precincts.
fn checked_north_total(reader: Str) -> Int {
  expect send(reader, "PIN").starts_with("OK ")
  total = columns("PRECINCTS north", ["votes"], reader)
    .sum(votes => votes.to_int() else panic("no votes in the row"))
  expect columns("REGIONS", ["votes"], reader)[0] == "{total}"
  total
}

test "totals match their precincts while loaders race, and the highest version wins" {
  with_server(() => {
    reports = ["n1 1 ada=1", "n1 2 ada=20", "n2 1 dev=300"]
    for each in reports { sign_in(each) }
    simulate(only: [], () => {
      _ = tasks.all(
        () => tasks.map(reports, each => send(each, "REPORT {each}")),
        () => checked_north_total("reader"),
      )
    })

    expect checked_north_total("reader") == 320
  })
}

// Each run has a different fault: a crash, a power loss, a full disk or a failed sync.
test "whatever fails, a confirmed correction is kept, and a retry doesn't count it twice" {
  with_server(() => {
    report("n1 1 ada=1")
    report("n2 1 dev=300")
    reply = simulate(() => send("loader", "REPORT n1 2 ada=20"))

    total = checked_north_total("reader")
    expect total == 320 or (total == 301 and not reply.starts_with("OK"))
    if reply == "ERR unavailable" { expect total == 301 }

    sign_in("retry")
    expect send("retry", "REPORT n1 2 ada=20").starts_with("OK count=3 ")
    power_loss()
    start([])
    expect checked_north_total("after") == 320
  })
}

// A repeat is answered from a row that another loader's change may still be saving.
test "whatever fails, a report that two loaders send at once is kept if either is confirmed" {
  with_server(() => {
    for i in 0..2 { sign_in("loader-{i}") }
    replies = simulate(() => tasks.map_index(2, i => send("loader-{i}", "REPORT n1 1 ada=20")))
    power_loss()
    start([])

    total = checked_north_total("reader")
    expect total == 20 or (total == 0 and not replies.any(reply => reply.starts_with("OK")))
  })
}

// A refusal, too, may rest on a row that another loader's change is still saving.
test "whatever fails, a report is kept if another loader is told that theirs conflicts with it" {
  with_server(() => {
    for i in 0..2 { sign_in("loader-{i}") }
    replies = simulate(() => tasks.map_index(2, i => send("loader-{i}", "REPORT n1 1 ada=2{i}")))
    power_loss()
    start([])

    total = checked_north_total("reader")
    if replies[1] == "ERR conflict" { expect total == 20 }
    if replies[0] == "ERR conflict" { expect total == 21 }
  })
}

test "when a withdrawal races a correction and a retry, the correction is what stays" {
  with_server(() => {
    report("n1 1 ada=1")
    report("n2 1 dev=300")
    requests = ["WITHDRAW n1 1", "REPORT n1 2 ada=20", "REPORT n1 1 ada=1"]
    for each in requests { sign_in(each) }
    (replies, _) = simulate(only: [], () => {
      tasks.all(
        () => tasks.map(requests, each => send(each, each)),
        () => checked_north_total("reader"),
      )
    })

    expect replies[..2] == ["OK count=3 report=withdrawn", "OK count=4 report=added"]
      or replies[..2] == ["ERR wrong-version 2", "OK count=3 report=replaced"]
    expect checked_north_total("reader") == 320
  })
}

// The second loader is refused from a row that the first one's change may still be saving.
test "whatever fails, a report stays out once either of two loaders is told that it's out" {
  with_server(() => {
    report("n1 1 ada=1")
    report("n2 1 dev=300")
    for i in 0..2 { sign_in("loader-{i}") }
    replies = simulate(() => tasks.map_index(2, i => send("loader-{i}", "WITHDRAW n1 1")))
    power_loss()
    start([])

    total = checked_north_total("reader")
    was_told = replies.any(reply => reply is "OK count=3 report=withdrawn" | "ERR not-reported")
    expect total == 300 or (total == 301 and not was_told)
    if replies.all(reply => reply == "ERR unavailable") { expect total == 301 }

    sign_in("retry")
    expect send("retry", "WITHDRAW n1 1")
      == if total == 300 { "ERR not-reported" } else { "OK count=3 report=withdrawn" }
    expect send("retry", "REPORT n1 1 ada=1") == "ERR withdrawn 1"
    expect checked_north_total("reader") == 300
  })
}
