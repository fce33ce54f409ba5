import server/scenarios
import ./helpers { complaint_about, example_baseline, example_election }

fn problem_with(source: Str) -> Text {
  election = Election.parse(example_election)
  _ = Baseline.parse(source, election) catch e { return e.problem }
  "none"
}

test "a mistake in the baseline is named" {
  for (right, wrong, problem) in [
    (`"s1": {"otter": 80},`, "", "s1 is missing"),
    (`"s1":`, `"zz": {}, "s1":`, "zz isn't among the precincts"),
    (`"s1":`, `"S1":`, "S1 isn't among the precincts"),
    (`"s1":`, `"s1": {}, "s1":`, "s1 appears twice"),
    (`"s1":`, `"s\u0031": {}, "s1":`, "s1 appears twice"),
    (`"otter": 80}`, `"otter": 80, "otter": 80}`, "otter appears twice in s1"),
    (`"otter": 80}`, `"newt": 80}`, "newt has no list in s1"),
    (`"otter": 80}`, `"gus": 80}`, "gus has no list in s1"),
    (`"otter": 80}`, `"heron": 0}`, "heron has no list in s1"),
    (`"otter": 80}`, `"otter": 1000000000, "wren": 1}`, "s1 has over 1000000000 votes"),
    (`"otter": 80}`, `"otter": 9223372036854775807}`, "s1 has over 1000000000 votes"),
    (`"otter": 80}`, `"otter": -1}`, "otter in s1 must have a whole number"),
    (`"otter": 80}`, `"otter": 1.5}`, "otter in s1 must have a whole number"),
    (`"otter": 80}`, `"otter": "80"}`, "otter in s1 must have a whole number"),
    (`"otter": 80}`, `"otter": null}`, "otter in s1 must have a whole number"),
    (`{"otter": 80}`, "null", "s1 must be a JSON object"),
    (`{"otter": 80}`, "[]", "s1 must be a JSON object"),
    (`{"otter": 80}`, "\{", "syntax error at line 5"),
    (`"wren": 200`, `"wren": 0`, "wren has no votes in south"),
  ] {
    expect problem_with(example_baseline.replace(right, wrong)).contains(problem)
  }
}

test "a baseline is one JSON object, in any layout" {
  spaced = example_baseline.replace(",", " \r\n,").replace(":", "\t: ").replace("}", " }")
  expect problem_with(" \n{spaced}") == "none"
  expect problem_with("\u{feff}{example_baseline.replace(" ", "")}") == "none"
  expect problem_with("[{example_baseline}]") == "the file must be a JSON object"
  expect problem_with(each("", "{example_baseline}\{}")).contains("must be JSON")
}

test "a precinct may have from no votes to 1,000,000,000" {
  usual = each(`{}`, `{"otter": 0}`, `{"wren": 1, "otter": 999999999}`)
  expect problem_with(example_baseline.replace(`{"otter": 80}`, usual)) == "none"
}

test "a bad baseline stops the server before it listens or makes a data folder" with scenarios {
  (right, wrong, problem) = each(
    (`"n3": {"heron": 103, "otter": 400, "wren": 50},`, "", "n3 is missing"),
    (`"otter": 80}`, `"otter": 80, "heron": 5}`, "heron has no list in s1"),
    (`, "wren": 200`, "", "wren has no votes in south"),
  )
  baseline = example_baseline.replace(right, wrong)
  expect complaint_about(example_election, baseline).contains(problem)
}
