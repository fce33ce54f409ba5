import tasks
import server/scenarios { close, main_host, start }
import ./helpers {
  columns, expect_replies, load_example, report, rows, send, send_all, sources_of, with_baseline,
}

with scenarios

fn pin(count: Int) { expect send("loader", "PIN {count}") == "OK count={count}" }

// Runs with projection on, and with that count of the example pinned.
fn projecting_at(count: Int, scenario: fn()) {
  with_baseline(() => {
    expect send("loader", "PROJECT on") == "OK"
    load_example()
    pin(count)
    scenario()
  })
}

test "before any report, the projection is the baseline" {
  projecting_at(0, () => {
    expect columns("WHATIF PARTIES", ["votes", "seats"]) == ["703 1", "1780 3", "400 1"]
    expect columns("PARTIES", ["votes", "seats"]) == ["0 0", "0 0", "0 0"]
  })
}

test "a region goes at its own pace, or at the nation's until it has one" {
  projecting_at(1, () => {
    expect send("loader", "SOURCES north") == """
      OK count=1 view=scenario rows=3 of=3 next=none
      party=heron counted=500 guessed=0 projected=378 assumed=0 votes=878
      party=otter counted=300 guessed=0 projected=900 assumed=0 votes=1200
      party=wren counted=90 guessed=0 projected=110 assumed=0 votes=200
      """
    expect columns("WHATIF CANDIDATES north limit=3", ["candidate", "votes"])
      == ["heron/ben 439", "heron/ada 263", "heron/cleo 0"]
    expect columns("WHATIF PARTIES north", ["list-votes"])[0] == "176"
    expect columns("CHANGES north", ["from", "to"]) == ["heron/ada otter/eli"]
    expect columns("WHATIF PARTIES south", ["votes", "list-votes"]) == ["135 135", "200 200"]
  })
}

test "each party has its own pace, and projected votes count toward a threshold" {
  projecting_at(2, () => {
    expect sources_of("south") == ["otter 60+0+75+0", "wren 50+0+311+0"]
    expect columns("CHANGES south", ["from", "to"]) == ["otter/gus none"]
  })
}

const guess_and_assume: List<Text> = [
  "GUESS n2 dev=5",
  "GUESS n2 cleo=700 otter=100",
  "ASSUME north wren=10",
]

fn expect_guess_in_use() {
  expect sources_of("north") == ["heron 500+700+128+0", "otter 300+100+300+0", "wren 90+0+50+10"]
  expect rows("loader", "GUESSES") == ["precinct=n2 votes=800 used=true"]
}

test "a guess takes its precinct out of the projection, for its own connection alone" {
  projecting_at(2, () => {
    send_all("loader", guess_and_assume)
    expect_guess_in_use()
    expect rows("loader", "ASSUMED") == ["region=north choice=wren votes=10"]
    expect columns("CHANGES north", ["from", "to"]) == ["heron/ada heron/cleo"]
    expect columns("WHATIF REGIONS", ["reported", "votes"])[0] == "1 2178"
    expect sources_of("north", "reader")[0] == "heron 500+0+0+0"
    expect rows("reader", "GUESSES") == []
  })
}

test "a report takes a guess's place only once it's pinned" {
  projecting_at(2, () => {
    send_all("loader", guess_and_assume)
    report("n2 1 ada=100 dev=900 fay=60")
    expect_guess_in_use()
    expect send("loader", "PIN") == "OK count=3"
    expect sources_of("north") == ["heron 600+0+103+0", "otter 1200+0+400+0", "wren 150+0+50+10"]
    expect rows("loader", "GUESSES") == ["precinct=n2 votes=800 used=false"]
    pin(2)
    expect_guess_in_use()
  })
}

test "a withdrawal changes a scenario only once it's pinned" {
  projecting_at(2, () => {
    send_all("loader", guess_and_assume)
    expect send("loader", "WITHDRAW n1 1") == "OK count=3 report=withdrawn"
    expect_guess_in_use()
    pin(3)
    expect sources_of("north") == ["heron 0+700+503+0", "otter 0+100+600+0", "wren 0+0+140+10"]
    pin(2)
    expect_guess_in_use()
  })
}

test "PROJECT off, an empty guess and CLEAR each stop the projection" {
  projecting_at(2, () => {
    send_all("loader", guess_and_assume + ["PROJECT off"])
    expect sources_of("north")[0] == "heron 500+700+0+0"
    send_all("loader", ["PROJECT on", "GUESS n3"])
    expect sources_of("north")[0] == "heron 500+700+0+0"
    expect send("loader", "CLEAR") == "OK"
    expect sources_of("north")[0] == "heron 500+0+0+0"
    expect rows("loader", "GUESSES") == []
  })
}

test "a bad PROJECT changes nothing" {
  projecting_at(2, () => {
    expect_replies("loader", [
      ("PROJECT", "ERR bad-arguments"),
      ("PROJECT yes", "ERR bad-arguments"),
      ("PROJECT off now", "ERR bad-arguments"),
      ("PROJECT off limit=1", "ERR bad-arguments"),
    ])

    expect sources_of("north")[0] == "heron 500+0+378+0"
  })
}

test "the same data can be served with another baseline, or with none" {
  projecting_at(2, () => {
    other = helpers.example_baseline.replace("103", "200")
    main_host().edit_disk(disk => { disk.files["baseline.json"] = copy other.bytes })
    close("loader")
    start([])
    pin(2)
    expect send("loader", "PROJECT on") == "OK"
    expect sources_of("north")[0] == "heron 500+0+500+0"

    close("loader")
    start(helpers.flags)
    expect send("loader", "PROJECT on") == "ERR no-baseline"
    send_all("loader", ["PROJECT off", "GUESS n3 ada=1"])
    pin(2)
    expect sources_of("north")[0] == "heron 500+1+0+0"
  })
}

test "an emptied report counts as reported, and so sets a pace of 0" {
  projecting_at(2, () => {
    report("n1 2")
    pin(3)
    expect sources_of("north") == ["heron 0+0+0+0", "otter 0+0+0+0", "wren 0+0+0+0"]
    expect sources_of("south") == ["otter 60+0+75+0", "wren 50+0+111+0"]
  })
}

test "once all have reported, only ASSUME adds anything" {
  projecting_at(2, () => {
    send_all("loader", guess_and_assume)
    for each in ["n2 1 ada=1", "n3 1", "s2 1 ivo=2"] { report(each) }
    pin(5)
    expect sources_of("north") == ["heron 501+0+0+0", "otter 300+0+0+0", "wren 90+0+0+10"]
    expect sources_of("south") == ["otter 60+0+0+0", "wren 52+0+0+0"]
  })
}

test "a projection stops at 1,000,000,000, and leaves ASSUME all its room" {
  most = 1_000_000_000
  projecting_at(2, () => {
    report("n1 2 ada={most}")
    pin(3)
    send_all("loader", ["GUESS n2 ben={most}", "ASSUME north cleo={most}"])
    expect sources_of("north")[0] == "heron {most}+{most}+257500000+{most}"
    report("s1 2 gus=1 ivo={most - 1}")
    pin(4)
    expect sources_of("south") == ["otter 1+0+1+0", "wren {most - 1}+0+{most}+0"]
  })
}

test "the arithmetic is exact where its products pass 64 bits" {
  (huge, no_pace) = (500_000_000_000_000, Pace { published: 7, usual: 0 })
  expect at_pace(999_999_999, Pace { published: huge - 1, usual: huge }, no_pace) == 999_999_998
  expect at_pace(huge, no_pace, Pace { published: huge, usual: 1 }) == 1_000_000_000
  expect at_pace(huge, no_pace, no_pace) == 1_000_000_000
  expect share_out(1_000_000_000, 0, [huge - 1, 1]) == [1, 999_999_999, 0]
}

test "analysts who project while reports arrive each keep their own pages" {
  projecting_at(2, () => {
    simulate(only: [], () => {
      _ = tasks.all(
        () => {
          report("n2 1 ada=1")
          report("n3 1 ada=1")
        },
        () => tasks.map_index(2, i => {
          analyst = "analyst-{i}"
          expect send(analyst, "PIN 2") == "OK count=2"
          send_all(analyst, ["PROJECT {["off", "on"][i]}", "GUESS n2 ada={i + 1}"])
          expect sources_of("north", analyst)[0] == ["heron 500+1+0+0", "heron 500+2+128+0"][i]
        }),
      )
    })

    pin(4)
    expect columns("PARTIES", ["votes"]) == ["502", "360", "140"]
  })
}

test "whatever fails, a precinct is either reported or projected" {
  projecting_at(2, () => {
    reply = simulate(() => send("loader", "REPORT n2 1 ada=100"))
    expect send("analyst", "PROJECT on") == "OK"
    expect send("analyst", "PIN").starts_with("OK ")
    heron = sources_of("north", "analyst")[0]
    expect heron == "heron 600+0+103+0"
      or (heron == "heron 500+0+378+0" and not reply.starts_with("OK"))
  })
}
