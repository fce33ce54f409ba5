import server/scenarios
import ./helpers {
  example_election, expect_replies, load_example, report, rows, send, send_all, with_server,
}

with scenarios

test "a guess replaces the earlier one, and is used only until its precinct is in the pin" {
  with_server(() => {
    send_all("reader", ["GUESS n2 dev=5", "GUESS n2 cleo=700 otter=100"])
    expect send("reader", "GUESSES") == "ERR not-pinned"
    load_example()
    report("n2 1 ada=1")
    expect_north(count: 2, "reported=1 seats=3 filled=3 votes=1690", is_used: true)
    expect rows("reader", "CHANGES north").size == 1
    expect rows("reader", "ASSUMED") == []

    expect send("reader", "PIN") == "OK count=3"
    expect_north(count: 3, "reported=2 seats=3 filled=3 votes=891", is_used: false)
    expect rows("reader", "CHANGES north") == []

    report("n2 2")
    expect send("reader", "PIN") == "OK count=4"
    expect_north(count: 4, "reported=2 seats=3 filled=3 votes=890", is_used: false)

    expect send("reader", "PIN 2") == "OK count=2"
    expect_north(count: 2, "reported=1 seats=3 filled=3 votes=1690", is_used: true)

    expect send("reader", "CLEAR") == "OK"
    expect rows("reader", "GUESSES") == []
    expect rows("reader", "WHATIF REGIONS") == rows("reader", "REGIONS")
  })
}

fn expect_north(count: Int, totals: Str, is_used: Bool) {
  expect rows("reader", "WHATIF REGIONS")[0] == "region=north precincts=3 {totals}"
  expect send("reader", "GUESSES") == """
    OK count={count} view=scenario rows=1 of=1 next=none
    precinct=n2 votes=800 used={is_used}
    """
}

test "guesses are listed in the election file's order" {
  with_server(example_election.replace(`"s1", "s2"`, `"s2", "a1"`), () => {
    send_all("reader", ["GUESS a1 ivo=1", "GUESS n3", "GUESS s2 gus=2", "GUESS n1 ada=3"])
    expect send("reader", "PIN") == "OK count=0"
    expect rows("reader", "GUESSES") == [
      "precinct=n1 votes=3 used=true",
      "precinct=n3 votes=0 used=true",
      "precinct=s2 votes=2 used=true",
      "precinct=a1 votes=1 used=true",
    ]
  })
}

test "a guess is checked like a report, and a rejected one changes nothing" {
  with_server(() => {
    load_example()
    expect send("reader", "GUESS n3 ada=1000000000") == "OK"
    expect_replies("reader", [
      ("GUESS zz ada=1", "ERR no-such-precinct zz"),
      ("GUESS n3 gus=1", "ERR no-such-choice gus"),
      ("GUESS n3 gus=0", "ERR no-such-choice gus"),
      ("GUESS n3 ada=1000000001", "ERR too-many-votes"),
      ("GUESS n3 ada=1000000000 ben=1", "ERR too-many-votes"),
      ("GUESS n3 ada=1 ada=1", "ERR repeated-choice ada"),
      ("GUESS n3 ada=-1", "ERR bad-arguments"),
      ("GUESS n3 1 ada=1", "ERR bad-arguments"),
      ("GUESS", "ERR bad-arguments"),
      ("GUESSES north", "ERR bad-arguments"),
    ])

    expect rows("reader", "GUESSES") == ["precinct=n3 votes=1000000000 used=true"]
  })
}

// The south gets precincts p0 to p1000, and candidates c0 to c9.
fn wide_election() -> Text {
  precincts = List.filled_by(1_001, i => "\"p{i}\"").join(",")
  candidates = List.filled_by(10, i => "\{\"id\":\"c{i}\",\"name\":\"N\"}").join(",")
  example_election
    .replace(`"s1", "s2"`, precincts)
    .replace(`{"id": "ivo", "name": "Ivo Hedge"}`, candidates)
}

test "a scenario holds 1,000 guesses and 10,000 non-zero numbers, and no more" {
  set_time_limit(120s)
  ten = List.filled_by(10, i => "c{i}=1").join(" ")
  with_server(wide_election(), () => {
    report("p1 1")
    expect send("reader", "PIN") == "OK count=1"
    send_all("reader", List.filled_by(1_000, i => "GUESS p{i} {ten} gus=0"))
    full = rows("reader", "GUESSES limit=1000")
    expect send("reader", "GUESS p1000") == "ERR too-many-guesses"
    expect send("reader", "GUESS p0 {ten} gus=1") == "ERR too-many-guesses"
    expect send("reader", "GUESS p1000 ada=1") == "ERR no-such-choice ada"
    expect rows("reader", "GUESSES limit=1000") == full

    // A replaced guess gives back its numbers.
    send_all("reader", ["GUESS p0 {ten}", "GUESS p1 {ten.replace("c0=1", "")}"])
    expect send("reader", "GUESS p0 {ten} gus=1") == "OK"
    expect send("reader", "GUESS p1 {ten}") == "ERR too-many-guesses"
    send_all("reader", ["CLEAR", "GUESS p1000 {ten}"])
  })
}
