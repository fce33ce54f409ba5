import tasks
import server/scenarios { close, kill, start }
import ./helpers {
  expect_replies, load_example, report, rows, send, send_all, token, with_baseline, with_server,
}

with scenarios

test "assumed votes add up, and show only under WHATIF" {
  with_server(() => {
    load_example()
    published = send("reader", "PARTIES")
    expect send("reader", "ASSUME south ivo=1") == "OK"
    expect send("reader", "ASSUME north otter=1 eli=150") == "OK"
    expect send("reader", "ASSUME north eli=50") == "OK"

    expect rows("reader", "ASSUMED") == [
      "region=north choice=otter votes=1",
      "region=north choice=eli votes=200",
      "region=south choice=ivo votes=1",
    ]
    expect send("reader", "WHATIF PARTIES") == """
      OK count=2 view=scenario rows=3 of=3 next=none
      party=heron name="Heron Alliance" votes=500 seats=1
      party=otter name="Otter Union" votes=561 seats=3
      party=wren name="Wren List" votes=141 seats=1
      """
    expect send("reader", "PARTIES") == published

    expect send("reader", "CLEAR") == "OK"
    expect rows("reader", "ASSUMED") == []
    expect rows("reader", "WHATIF AWARDS") == rows("reader", "AWARDS")
  })
}

test "every listing is headed with its count and its view, and starts where it's asked to" {
  with_server(() => {
    load_example()
    expect send("reader", "ASSUME north otter=1 eli=400 cleo=300") == "OK"
    expect send("reader", "ASSUME south hana=30 otter=10") == "OK"
    send_all("reader", ["GUESS n1 ada=1", "GUESS s2"])
    for view in [
      "REGIONS", "PARTIES", "PARTIES north", "CANDIDATES north", "AWARDS", "AWARDS south",
    ] {
      expect_second_row(view, "view=published")
      expect_second_row("WHATIF {view}", "view=scenario")
    }

    for listing in ["CHANGES", "CHANGES north", "ASSUMED", "GUESSES", "SOURCES north"] {
      expect_second_row(listing, "view=scenario")
    }

    expect_second_row("PRECINCTS north", "view=published")
    expect_second_row("PRECINCT n1", "view=published version=1")
  })
}

fn expect_second_row(listing: Str, heading: Str) {
  whole = rows("reader", listing)
  next = if whole.size > 2 { "2" } else { "none" }
  expect whole[0] != whole[1]
  expect send("reader", "{listing} skip=1 limit=1")
    == "OK count=2 {heading} rows=1 of={whole.size} next={next}\n{whole[1]}"
}

test "SOURCES splits each party's votes, in ballot order" {
  with_server(() => {
    expect send("reader", "SOURCES south") == "ERR not-pinned"
    load_example()
    send_all("reader", [
      "GUESS s1 gus=9",
      "GUESS s2 wren=100 ivo=200",
      "ASSUME south otter=1 hana=2",
    ])
    expect rows("reader", "SOURCES south") == [
      "party=otter counted=60 guessed=0 projected=0 assumed=3 votes=63",
      "party=wren counted=50 guessed=300 projected=0 assumed=0 votes=350",
    ]
    expect send("reader", "SOURCES") == "ERR bad-arguments"
    expect send("reader", "SOURCES west") == "ERR no-such-region west"
    expect send("reader", "WHATIF SOURCES south") == "ERR bad-arguments"
  })
}

test "a rejected assumption leaves the scenario as it was" {
  with_server(() => {
    load_example()
    expect send("reader", "ASSUME north ada=999999999") == "OK"
    expect_replies("reader", [
      ("ASSUME north ben=1 cleo=1", "ERR too-many-votes"),
      ("ASSUME north ben=1 gus=1", "ERR no-such-choice gus"),
      ("ASSUME north ada=-1", "ERR bad-arguments"),
      ("ASSUME west ada=1", "ERR no-such-region west"),
      ("WHATIF", "ERR bad-arguments"),
      ("WHATIF PRECINCTS north", "ERR bad-arguments"),
      ("WHATIF REPORT n1 2 ada=1", "ERR bad-arguments"),
    ])

    expect rows("reader", "ASSUMED") == ["region=north choice=ada votes=999999999"]
  })
}

test "an assumption with no votes changes nothing, and CLEAR needs no pin" {
  with_server(() => {
    send_all("reader", ["ASSUME north ada=1", "CLEAR", "ASSUME south ivo=2", "ASSUME south"])
    expect send("reader", "PIN") == "OK count=0"
    expect rows("reader", "ASSUMED") == ["region=south choice=ivo votes=2"]
  })
}

test "a scenario moves to a new pin, but ends with its connection" {
  with_server(() => {
    load_example()
    expect send("reader", "ASSUME south ivo=5") == "OK"
    report("s2 1 ivo=1000")
    expect rows("reader", "WHATIF REGIONS")[1].ends_with(" votes=115")
    expect send("reader", "PIN") == "OK count=3"
    expect rows("reader", "WHATIF REGIONS")[1].ends_with(" votes=1115")

    close("reader")
    expect send("reader", "PIN") == "OK count=3"
    expect rows("reader", "ASSUMED") == []
  })
}

test "signing in late keeps the pin and the scenario" {
  with_server(() => {
    expect_replies("late", [
      ("PIN", "OK count=0"),
      ("ASSUME south ivo=5", "OK"),
      ("AUTH {token}", "OK"),
      ("REPORT s1 1 ivo=7", "OK count=1 report=added"),
    ])
    expect rows("late", "SOURCES south")[1]
      == "party=wren counted=0 guessed=0 projected=0 assumed=5 votes=5"
    expect send("late", "PIN") == "OK count=1"
    expect rows("late", "SOURCES south")[1]
      == "party=wren counted=7 guessed=0 projected=0 assumed=5 votes=12"
  })
}

test "a loader's own scenario stays out of the reports that it commits" {
  with_server(() => {
    expect send("loader", "ASSUME south ivo=1000") == "OK"
    report("s1 1 ivo=1")
    kill()
    start([])
    expect send("reader", "PIN") == "OK count=1"
    expect rows("reader", "REGIONS")[1].ends_with(" votes=1")
  })
}

test "analysts who work at once each see only their own votes" {
  with_server(() => {
    load_example()
    simulate(only: [], () => {
      _ = tasks.map_index(3, i => {
        analyst = "analyst-{i}"
        expect send(analyst, "PIN") == "OK count=2"
        expect send(analyst, "ASSUME south ivo={i + 1}") == "OK"
        expect rows(analyst, "WHATIF REGIONS")[1].ends_with(" votes={110 + i + 1}")
        expect rows(analyst, "REGIONS")[1].ends_with(" votes=110")
      })
    })
  })
}

fn replies_to(connection: Str, requests: [Text]) -> List<Text> {
  requests.map(request => send(connection, request))
}

const published_requests: List<Text> = [
  "PIN",
  "REGIONS",
  "PARTIES",
  "PARTIES north",
  "CANDIDATES north",
  "AWARDS",
  "AWARDS south skip=1",
  "PRECINCTS north",
  "PRECINCT n1",
  "PRECINCT n2",
  "AWARDS west",
  "PIN 3",
  "REPORT n1 1 ada=1",
]

const scenario_requests: List<Text> = [
  "ASSUMED",
  "ASSUME north fay=1000000000",
  "ASSUME north fay=1",
  "WHATIF AWARDS",
  "CHANGES",
  "SOURCES north",
  "GUESSES",
  "CLEAR",
]

test "a full scenario changes no published reply or refusal, and none that others get" {
  with_baseline(() => {
    load_example()
    own = replies_to("loader", published_requests)
    others = replies_to("reader", published_requests + scenario_requests)
    expect send("loader", "ASSUME north eli=1000000000") == "OK"
    expect send("loader", "ASSUME south ivo=1000000000") == "OK"
    expect rows("loader", "CHANGES").size == 3
    send_all("loader", ["GUESS n2 ada=1000000000", "PROJECT on"])

    expect replies_to("loader", published_requests) == own
    expect replies_to("reader", published_requests + scenario_requests) == others
    expect replies_to("newcomer", published_requests + scenario_requests) == others
    expect rows("loader", "ASSUMED").size == 2
  })
}
