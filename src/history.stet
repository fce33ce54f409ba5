// What each stored count holds, as the claims state it. This steps back through the rows one count
// at a time, and shares nothing with the lookups that the server uses.
part of state

pub spec fn State.report_in(self, precinct: Text, count: CountNumber) -> Report? {
  decreases count

  if count == 0 { return none }
  @reports.row((precinct, count)) else @report_in(precinct, count - 1)
}

pub spec fn State.total_in(self, region: Text, count: CountNumber) -> RegionTotal? {
  decreases count

  if count == 0 { return none }
  @totals.row((region, count)) else @total_in(region, count - 1)
}

proof fn report_stays(state: State, precinct: Text, from: CountNumber, to: CountNumber) {
  require from <= to, every count in from + 1..=to { state.reports.row((precinct, count)) is none }
  claim state.report_in(precinct, to) == state.report_in(precinct, from)
}

proof fn total_stays(state: State, region: Text, from: CountNumber, to: CountNumber) {
  require from <= to, every count in from + 1..=to { state.totals.row((region, count)) is none }
  claim state.total_in(region, to) == state.total_in(region, from)
}
