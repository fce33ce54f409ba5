import server/scenarios
import ./helpers { example_election, load_example, report, rows, send, with_server }

with scenarios

test "the nation's votes and seats are the sums of the regions'" {
  with_server(() => {
    load_example()
    expect rows("reader", "PARTIES north") == [
      "party=heron votes=500 list-votes=100 qualifies=true seats=2",
      "party=otter votes=300 list-votes=0 qualifies=true seats=1",
      "party=wren votes=90 list-votes=0 qualifies=true seats=0",
    ]
    expect rows("reader", "PARTIES south") == [
      "party=otter votes=60 list-votes=0 qualifies=true seats=1",
      "party=wren votes=50 list-votes=0 qualifies=true seats=1",
    ]
    expect rows("reader", "PARTIES") == [
      `party=heron name="Heron Alliance" votes=500 seats=2`,
      `party=otter name="Otter Union" votes=360 seats=2`,
      `party=wren name="Wren List" votes=140 seats=1`,
    ]
  })
}

fn wren_in_south() -> Text {
  expect send("reader", "PIN").starts_with("OK ")
  rows("reader", "PARTIES south")[1]
}

test "a party has to reach both the national threshold and the region's" {
  with_server(() => {
    load_example()
    report("n2 1 heron=400")  // Wren has 140 of 1,400 votes, which is just enough.
    expect wren_in_south().ends_with("qualifies=true seats=1")
    report("n2 2 heron=401")
    expect wren_in_south().ends_with("qualifies=false seats=0")

    report("n2 3")
    report("s2 1 otter=15")  // Wren has 50 of the south's 125.
    expect wren_in_south().ends_with("qualifies=true seats=1")
    report("s2 2 otter=16")
    expect wren_in_south().ends_with("qualifies=false seats=0")
  })
}

test "a party with no votes wins nothing, even with no threshold and seats to spare" {
  with_server(() => {
    report("n1 1 wren=1")
    report("s1 1 otter=1")
    expect send("reader", "PIN") == "OK count=2"
    expect rows("reader", "REGIONS")[0].contains("seats=3 filled=1")
  })
}

test "a party's seats go to its candidates with the most personal votes" {
  with_server(() => {
    load_example()
    expect rows("reader", "CANDIDATES north") == [
      `candidate=heron/ben candidate-name="Ben Marsh" votes=250 seat=1`,
      `candidate=heron/ada candidate-name="Ada Quill" votes=150 seat=3`,
      `candidate=heron/cleo candidate-name="Cleo Reed" votes=0 seat=none`,
      `candidate=otter/dev candidate-name="Dev Brook" votes=200 seat=2`,
      `candidate=otter/eli candidate-name="Éli Weir" votes=100 seat=none`,
      `candidate=wren/fay candidate-name="Fay Thorn" votes=90 seat=none`,
    ]
  })
}

test "the awards are listed in order with their challengers, for one region or for all" {
  with_server(() => {
    load_example()
    north = rows("reader", "AWARDS north")
    expect north == [
      `region=north seat=1 winner=heron/ben winner-name="Ben Marsh" average=500/1 `
        + `challenger=none rival=heron/cleo rival-name="Cleo Reed" rival-needs=251`,
      `region=north seat=2 winner=otter/dev winner-name="Dev Brook" average=300/1 `
        + `challenger=heron/cleo challenger-name="Cleo Reed" challenger-average=500/3 `
        + `challenger-needs=400 rival=otter/eli rival-name="Éli Weir" rival-needs=101`,
      `region=north seat=3 winner=heron/ada winner-name="Ada Quill" average=500/2 `
        + `challenger=wren/fay challenger-name="Fay Thorn" challenger-average=90/1 `
        + `challenger-needs=161 rival=heron/cleo rival-name="Cleo Reed" rival-needs=151`,
    ]
    expect rows("reader", "AWARDS limit=2") + rows("reader", "AWARDS skip=2")
      == north + rows("reader", "AWARDS south")
    expect send("reader", "AWARDS west") == "ERR no-such-region west"
  })
}

test "a party whose list is too short to reach a seat isn't its challenger" {
  with_server(() => {
    load_example()
    expect rows("reader", "AWARDS south")[0].contains(" challenger=none rival=otter/hana ")
    expect rows("reader", "AWARDS south")[1].ends_with(" challenger-needs=40 rival=none")

    report("s1 2 hana=70 gus=20 ivo=10")
    expect send("reader", "PIN") == "OK count=3"
    expect rows("reader", "AWARDS south")[0].ends_with(" challenger=none rival=none")
  })
}

test "a name with quotes in it can't pass for other fields" {
  name = `"x\" seats=9 \\"`
  with_server(example_election.replace(`"Wren List"`, name).replace(`"Fay Thorn"`, name), () => {
    load_example()
    expect rows("reader", "PARTIES")[2] == "party=wren name={name} votes=140 seats=1"
    expect rows("reader", "CANDIDATES north")[5]
      == "candidate=wren/fay candidate-name={name} votes=90 seat=none"
  })
}

// Each region has one precinct, one seat and one candidate.
fn election_with(regions: Size) -> Text {
  region = `{"id":"r#","seats":1,"threshold":{"share":0,"of":1},"precincts":["p#"],`
    + `"lists":[{"party":"x","candidates":[{"id":"c#","name":"N"}]}]}`
  `{"method":"dhondt","tie_rule":"ballot_order","national_threshold":{"share":0,"of":1},`
    + `"parties":[{"id":"x","name":"N"}],"regions":[`
    + List.filled_by(regions, at => region.replace("#", "{at}")).join(",")
    + "]}"
}

test "the national listings take in all of 1,000 regions" {
  with_server(election_with(regions: 1_000), () => {
    for at in [0, 500, 999] { report("p{at} 1 x=1") }
    for at in [1, 501, 998] { expect send("reader", "ASSUME r{at} x=1") == "OK" }
    expect send("reader", "PIN") == "OK count=3"

    expect rows("reader", "REGIONS limit=1000").size == 1_000
    expect rows("reader", "WHATIF PARTIES") == [`party=x name="N" votes=6 seats=6`]
    for (listing, regions) in [("AWARDS", [0, 500, 999]), ("CHANGES", [1, 501, 998])] {
      expect rows("reader", listing).map(row => "{row.cut(' ').0}")
        == regions.map(at => "region=r{at}")
    }
  })
}
