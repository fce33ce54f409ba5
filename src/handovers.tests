import server/scenarios
import ./helpers { columns, load_example, report, rows, send, with_server }

with scenarios

fn changes_after(assumption: Str) -> List<Text> {
  expect send("reader", "CLEAR") == "OK"
  expect send("reader", "ASSUME {assumption}") == "OK"
  rows("reader", "CHANGES")
}

test "the last seat changes hands at exactly the votes that its challenger or rival needs" {
  with_server(() => {
    load_example()
    expect rows("reader", "CHANGES") == []
    expect changes_after("north wren=160") == []
    expect changes_after("north wren=161")
      == [`region=north from=heron/ada from-name="Ada Quill" to=wren/fay to-name="Fay Thorn"`]
    expect changes_after("north otter=200") == []
    expect changes_after("north otter=201")
      == [`region=north from=heron/ada from-name="Ada Quill" to=otter/eli to-name="Éli Weir"`]
    expect changes_after("north cleo=150") == []
    expect changes_after("north cleo=151")
      == [`region=north from=heron/ada from-name="Ada Quill" to=heron/cleo to-name="Cleo Reed"`]
  })
}

test "votes in one region can cost a seat in another, through the national threshold" {
  with_server(() => {
    load_example()
    expect changes_after("north heron=401")[1]
      == `region=south from=wren/ivo from-name="Ivo Hedge" to=otter/hana to-name="Hana Ford"`
    expect rows("reader", "CHANGES south").size == 1
  })
}

test "a seat with no challenger is lost once other votes put its party under a threshold" {
  with_server(() => {
    load_example()
    expect columns("AWARDS south", ["winner", "challenger"], "reader")[0] == "otter/gus none"
    expect send("reader", "ASSUME south wren=40") == "OK"
    expect rows("reader", "CHANGES south") == []  // Otter has exactly 60 of 150 votes.
    expect send("reader", "ASSUME south wren=1") == "OK"
    expect rows("reader", "CHANGES south")
      == [`region=south from=otter/gus from-name="Gus Holt" to=none`]
  })
}

test "a scenario can fill an empty seat, or leave one empty" {
  with_server(() => {
    expect send("reader", "PIN") == "OK count=0"
    expect changes_after("south ivo=1")
      == [`region=south from=none to=wren/ivo to-name="Ivo Hedge"`]
    load_example()
    expect changes_after("south ivo=100")
      == [`region=south from=otter/gus from-name="Gus Holt" to=none`]
  })
}

test "a swap within a party isn't shown as two seats that move between parties" {
  (ada, ben) = (Nominee { party: 0, place: 0 }, Nominee { party: 0, place: 1 })
  (dev, fay) = (Nominee { party: 1, place: 0 }, Nominee { party: 2, place: 0 })
  expect between([ada, dev], [dev, ada]) == []
  expect between([ada, dev], [fay, ben])
    == [Handover { from: ada, to: ben }, Handover { from: dev, to: fay }]
}

test "losers and gainers of different parties are paired in the order of their awards" {
  (ada, ben) = (Nominee { party: 0, place: 0 }, Nominee { party: 0, place: 1 })
  (dev, fay) = (Nominee { party: 1, place: 0 }, Nominee { party: 2, place: 0 })
  expect between([ben, ada], [fay, dev])
    == [Handover { from: ben, to: fay }, Handover { from: ada, to: dev }]
  expect between([ada, ben], [dev])
    == [Handover { from: ada, to: dev }, Handover { from: ben, to: none }]
  expect between([ada], [dev, fay])
    == [Handover { from: ada, to: dev }, Handover { from: none, to: fay }]
}

test "CHANGES pairs the first seat that's lost with the first that's gained" {
  with_server(() => {
    report("n1 1 ada=10 ben=20")
    expect send("reader", "PIN") == "OK count=1"
    expect changes_after("north dev=100 fay=200") == [
      `region=north from=heron/ben from-name="Ben Marsh" to=wren/fay to-name="Fay Thorn"`,
      `region=north from=heron/ada from-name="Ada Quill" to=otter/dev to-name="Dev Brook"`,
      `region=north from=heron/cleo from-name="Cleo Reed" to=otter/eli to-name="Éli Weir"`,
    ]
  })
}
