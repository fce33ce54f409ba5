import server/scenarios
import ./helpers { columns, example_election, load_example, report, send, with_server }

with scenarios

// Returns each seat's challenger, with their average and their need.
fn challengers_in(listing: Str) -> List<Text> {
  columns(listing, ["challenger", "challenger-average", "challenger-needs"], "reader")
}

fn pin_after(reports: [Str]) {
  for arguments in reports { report(arguments) }
  expect send("reader", "PIN").starts_with("OK ")
}

test "the challenger is the party that needs the fewest votes to leave the winner with no seat" {
  with_server(() => {
    load_example()
    expect challengers_in("AWARDS north") == ["none", "heron/cleo 500/3 400", "wren/fay 90/1 161"]
  })
}

test "equal needs go by ballot order, under either tie rule" {
  with_server(example_election.replace("most_votes", each("most_votes", "ballot_order")), () => {
    load_example()
    expect send("reader", "ASSUME north otter=39") == "OK"
    expect challengers_in("WHATIF AWARDS north")[2] == "wren/fay 90/1 161"
    expect send("reader", "ASSUME north otter=1") == "OK"
    expect challengers_in("WHATIF AWARDS north")[2] == "otter/eli 340/2 161"
  })
}

test "a challenger has to reach both thresholds, and the other parties qualify as they do now" {
  with_server(() => {
    load_example()  // 16 votes for otter would put wren under the south's threshold.
    expect challengers_in("AWARDS south")[1] == "otter/hana 60/2 40"

    pin_after(["s1 2 gus=40 hana=21 ivo=40"])
    expect challengers_in("AWARDS south") == ["none", "wren/ivo 40/1 1"]

    // With one more vote, wren's 141 of 1,411 would still be under a tenth.
    pin_after(["s1 3 gus=40 hana=20 ivo=50", "n2 1 heron=410"])
    expect challengers_in("AWARDS south")[1] == "wren/ivo 50/1 2"
  })
}

test "a party with no votes can challenge, and takes the empty seats first" {
  with_server(() => {
    pin_after(["n1 1 wren=10"])
    expect challengers_in("AWARDS north") == ["heron/cleo 0/3 30"]
  })
}

test "a party that needs over 1,000,000,000 votes is left out" {
  with_server(() => {
    pin_after(["s1 1 otter=2 wren=500000001"])
    expect challengers_in("AWARDS south") == ["otter/hana 2/2 1000000000"]
    pin_after(["s1 2 otter=1 wren=500000001"])
    expect challengers_in("AWARDS south") == ["none"]
  })
}

test "nobody challenges past a threshold of all the votes, or of very nearly all" {
  threshold = each(`"share": 1, "of": 1`, `"share": 99999999999999, "of": 100000000000000`)
  with_server(example_election.replace(`"share": 40, "of": 100`, threshold), () => {
    pin_after(["s1 1 otter={each(1, 1_000_000_000)}"])
    expect challengers_in("AWARDS south") == ["none", "none"]
  })
}
