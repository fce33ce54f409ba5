import ./helpers { example_election }

fn commit_south(edit state: State, precinct: Id, version: Version, tally: Tally) {
  election = Election.parse(example_election)
  _ = state.commit(election, precinct, version, tally)
}

fn south(precincts_reported: Size, tally: Tally) -> RegionTotal {
  RegionTotal { precincts_reported, tally }
}

test "a correction changes its region's totals in the new count alone" {
  var state = State {}
  commit_south(edit state, "s1", 1, [1, 2, 3, 4, 5])
  commit_south(edit state, "s2", 1, [10, 20, 30, 40, 50])
  commit_south(edit state, "s1", 2, [0, 0, 9, 0, 0])

  expect state.total_at("south", 0) is none
  expect state.total_at("south", 1) == south(1, [1, 2, 3, 4, 5])
  expect state.total_at("south", 2) == south(2, [11, 22, 33, 44, 55])
  expect state.total_at("south", 3) == south(2, [10, 20, 39, 40, 50])
  expect state.total_at("north", 3) is none
  expect state.report_at("s1", 2)?.report.version == 1
  expect state.report_at("s2", 1) is none
}

// Whether the rules allow this edit, after s1 has reported five votes as its version 2.
fn is_allowed(make_edit: fn(edit State) fails Rejection) -> Bool {
  var before = State {}
  commit_south(edit before, "s1", 2, [5])

  var after = copy before, tx = saved_state.fake_tx("", Moment.epoch())
  make_edit(edit after)
  saved_state.run_rules(before, after, edit tx)
  tx.broken_rule is none
}

fn correct_by_hand(edit state: State, version: Version, total: RegionTotal) {
  state.latest = 2
  state.reports.put(("s1", 2), Report { region: "south", version, tally: [7] })
  state.totals.put(("south", 2), total)
}

test "the rules refuse a correction that's counted twice, not counted, or not newer" {
  expect is_allowed(state => correct_by_hand(edit state, 3, south(1, [7])))
  expect not is_allowed(state => correct_by_hand(edit state, 3, south(1, [12])))
  expect not is_allowed(state => correct_by_hand(edit state, 3, south(2, [7])))
  expect not is_allowed(state => correct_by_hand(edit state, 3, south(1, [5])))
  expect not is_allowed(state => correct_by_hand(edit state, 2, south(1, [7])))
}

test "the rules refuse votes with no report, and any edit of an earlier count" {
  expect not is_allowed(state => state.totals.put(("south", 1), south(1, [6])))
  expect not is_allowed(state => state.reports.remove(("s1", 1)))
  expect not is_allowed(state => { state.latest = 0 })
  expect not is_allowed(state => {
    state.latest = 2
    state.totals.put(("south", 2), south(1, [6]))
  })
}

test "the rules refuse a correction that moves a precinct to another region" {
  // The votes are the same, so the north's totals would seem to follow.
  expect not is_allowed(state => {
    state.latest = 2
    state.reports.put(("s1", 2), Report { region: "north", version: 3, tally: [5] })
    state.totals.put(("north", 2), RegionTotal { precincts_reported: 0, tally: [0] })
  })
}

test "a withdrawal takes a corrected precinct out of the new count alone" {
  var state = State {}
  commit_south(edit state, "s1", 1, [1, 2])
  commit_south(edit state, "s2", 1, [10, 20])
  commit_south(edit state, "s1", 2, [3, 4])
  expect state.withdraw(Election.parse(example_election), "s1", 2) == 4
  commit_south(edit state, "s1", 3, [5, 6])

  expect state.total_at("south", 3) == south(2, [13, 24])
  expect state.total_at("south", 4) == south(1, [10, 20])
  expect state.total_at("south", 5) == south(2, [15, 26])
  expect List.filled_by(6, count => state.report_at("s1", count)?.count) == [none, 1, 1, 3, none, 5]
  expect state.report_at("s2", 4)?.count == 2
}

fn withdraw_by_hand(edit state: State, precinct: Text, total: RegionTotal) {
  state.latest = 2
  state.withdrawals.put((precinct, 2), Withdrawal { region: "south" })
  state.totals.put(("south", 2), total)
}

test "the rules refuse a withdrawal that leaves anything behind, has no report or is backdated" {
  expect is_allowed(state => withdraw_by_hand(edit state, "s1", south(0, [0])))
  expect not is_allowed(state => withdraw_by_hand(edit state, "s1", south(0, [1])))
  expect not is_allowed(state => withdraw_by_hand(edit state, "s1", south(1, [0])))
  expect not is_allowed(state => withdraw_by_hand(edit state, "s2", south(0, [0])))
  expect not is_allowed(state => state.withdrawals.put(("s1", 1), Withdrawal { region: "south" }))
}

test "the rules refuse a withdrawal from another region that has the same votes" {
  var before = State {}
  commit_south(edit before, "s1", 1, [5])
  _ = before.commit(Election.parse(example_election), "n1", 1, [5])

  var after = copy before, tx = saved_state.fake_tx("", Moment.epoch())
  after.latest = 3
  after.withdrawals.put(("n1", 3), Withdrawal { region: "south" })
  after.totals.put(("south", 3), south(0, [0]))
  saved_state.run_rules(before, after, edit tx)
  expect tx.broken_rule is not none
}

test "a precinct's rows aren't mixed up with those of one whose id begins the same" {
  election = Election.parse(example_election.replace(`"s2"`, `"s10"`).replace("north", "south-2"))
  var state = State {}
  _ = state.commit(election, "s10", 1, [1])
  _ = state.commit(election, "n1", 1, [20])
  expect state.report_at("s1", 2) is none
  expect state.commit(election, "s1", 1, [300]).effect == :added
  expect state.total_at("south", 3) == south(2, [301])
  expect state.total_at("south-2", 1) is none
}

test "a huge version from before jumps were limited can be repeated and corrected" {
  (election, largest) = (Election.parse(example_election), Int.max_value())
  var state = State { latest: 1 }
  state.reports.put(("s1", 1), Report { region: "south", version: largest - 1, tally: [5] })
  state.totals.put(("south", 1), south(1, [5]))

  expect state.commit(election, "s1", 1, [7]) fails Rejection.stale(_)
  expect state.commit(election, "s1", largest - 1, [5]).effect == :repeated
  expect state.commit(election, "s1", largest, [7]).effect == :replaced

  // There's no higher version, even after a withdrawal.
  expect state.withdraw(election, "s1", largest) == 3
  expect state.commit(election, "s1", each(1, largest), [8]) fails Rejection.withdrawn(version)
    and version == largest
}

// Older builds let a precinct start again from version 1. Each of these reports has as many votes
// as its version, and all but the last were withdrawn.
fn with_reused_versions(versions: [Version]) -> State {
  var state = State {}
  for at, version in versions {
    state.latest += 1
    state.reports.put(("s1", state.latest), Report { region: "south", version, tally: [version] })
    state.totals.put(("south", state.latest), south(1, [version]))
    if at < versions.size - 1 {
      _ = state.withdraw(Election.parse(example_election), "s1", version)
    }
  }

  state
}

test "where versions were used again, a new one has to be above the highest that was withdrawn" {
  election = Election.parse(example_election)
  var state = with_reused_versions([5, 1, 2])
  expect state.commit(election, "s1", 2, [2]) == Receipt { effect: :repeated, count: 5 }
  expect state.commit(election, "s1", 2, [9]) fails Rejection.conflict
  expect state.commit(election, "s1", 1, [1]) fails Rejection.stale(2)
  expect state.commit(election, "s1", 3, [9]) fails Rejection.withdrawn(5)
  expect state.commit(election, "s1", 5, [5]) fails Rejection.withdrawn(5)
  expect state.commit(election, "s1", 10_000_000_000_006, [9]) fails Rejection.version_jump(5)
  expect state.commit(election, "s1", 6, [9]) == Receipt { effect: :replaced, count: 6 }
  expect state.report_at("s1", 3)?.report.version == 1
}

// Other modules' tests can't build one.
pub fn empty() -> State { State {} }
