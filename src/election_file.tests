import ./helpers { example_election }

fn problem_with(source: Str) -> Text {
  _ = parse(source) catch e { return e.problem }
  "none"
}

test "a mistake in the file is named" {
  expect problem_with(example_election) == "none"
  for (right, wrong, problem) in [
    (`"gus"`, `"ada"`, "ada appears twice among the parties and candidates"),
    (`"gus"`, `"wren"`, "wren appears twice among the parties and candidates"),
    (`"south"`, `"north"`, "north appears twice among the regions"),
    (`"s2"`, `"n1"`, "n1 appears twice among the precincts"),
    (`"party": "heron"`, `"party": "wren"`, "wren appears twice among the lists of north"),
    (`"party": "heron"`, `"party": "newt"`, "newt has a list, but isn't among the parties"),
    (`"s1", "s2"`, "", "south must have 1 to 500000 precincts"),
    (`{"id": "ivo", "name": "Ivo Hedge"}`, "", "wren in south must have 1 to 5000 candidates"),
    (`"seats": 2`, `"seats": 0`, "south must have 1 to 1000 seats"),
    (`"share": 40`, `"share": 101`, "must be a fraction from 0 to 1"),
    (`"tie_rule": "most_votes",`, "", "tie_rule"),
    (`"ivo"`, `"Ivo"`, "must be 1 to 32 lower-case letters"),
    ("Ivo Hedge", `Ivo\nHedge`, "no control characters"),
    (`"precincts"`, `"precinct"`, "precinct"),
  ] {
    expect problem_with(example_election.replace(right, wrong)).contains(problem)
  }
}

test "the fingerprint ignores the layout, but not the order" {
  fingerprint = parse(example_election).fingerprint()
  expect parse(example_election.replace("\n", "")).fingerprint() == fingerprint
  swapped = example_election.replace(`"s1", "s2"`, `"s2", "s1"`)
  expect parse(swapped).fingerprint() != fingerprint
}

test "any other change to the file changes the fingerprint, even a corrected name" {
  for (was, now) in [
    ("dhondt", "sainte_lague"),
    ("most_votes", "ballot_order"),
    (`"share": 10`, `"share": 11`),
    (`"share": 40`, `"share": 41`),
    (`"seats": 2`, `"seats": 3`),
    ("Wren List", "Wren's List"),
    ("Ivo Hedge", "Ivo Hedges"),
  ] {
    expect parse(example_election.replace(was, now)).fingerprint()
      != parse(example_election).fingerprint()
  }
}

fn has_valid_sizes(
  parties: Size = 1,
  regions: Size = 1,
  precincts: Size = 1,
  candidates: Size = 1,
) -> Bool {
  var file = parse(example_election)
  var region = copy file.regions[1]
  region.lists.truncate(1)
  region.lists[0].candidates = List.filled(candidates, region.lists[0].candidates[0])
  region.precincts = List.filled(precincts, region.precincts[0])
  file.regions = List.filled(regions, region)
  file.parties = List.filled(parties, file.parties[0])
  check_sizes(file) catch _ { return false }
  true
}

test "an election may reach each limit in README.md, but not pass it" {
  expect has_valid_sizes(parties: 200, regions: 1_000, precincts: 500, candidates: 50)
  expect has_valid_sizes(candidates: 5_000)
  expect not has_valid_sizes(parties: 201)
  expect not has_valid_sizes(regions: 1_001)
  expect not has_valid_sizes(regions: 3, precincts: 166_667)
  expect not has_valid_sizes(regions: 21, candidates: 2_381)
  expect not has_valid_sizes(candidates: 5_001)
}
