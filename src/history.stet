// What each stored count holds, as the claims state it. This steps back through the rows one count
// at a time, and shares nothing with the lookups that the server uses.
part of state

pub spec fn State.report_in(self, precinct: Text, count: CountNumber) -> Report? {
  decreases count

  if count == 0 { return none }
  if @is_untouched(precinct, count) { return @report_in(precinct, count - 1) }
  @reports.row((precinct, count))  // This is none if the count was a withdrawal.
}

// The highest version that the precinct had had withdrawn by that count, or 0.
spec fn State.withdrawn_by(self, precinct: Text, count: CountNumber) -> Int {
  claim every at in 1..=count { @withdrawn_in(precinct, at) <= result }
  claim result == 0 or any at in 1..=count { @withdrawn_in(precinct, at) == result }
  claim result >= 0
  decreases count

  if count == 0 { return 0 }
  max(@withdrawn_by(precinct, count - 1), @withdrawn_in(precinct, count))
}

// The version that that count took out, or 0 if it wasn't a withdrawal for the precinct.
spec fn State.withdrawn_in(self, precinct: Text, count: Int) -> Int {
  if count < 1 or @withdrawals.row((precinct, count)) is none { return 0 }
  @report_in(precinct, count - 1)?.version else 0
}

pub spec fn State.total_in(self, region: Text, count: CountNumber) -> RegionTotal? {
  decreases count

  if count == 0 { return none }
  @totals.row((region, count)) else @total_in(region, count - 1)
}

// Whether `total` is the sum of the reports that the region's precincts have in that count.
pub spec fn State.is_sum(self, total: RegionTotal?, region: Region, count: CountNumber) -> Bool {
  (total?.precincts_reported else 0)
      == region.precincts.sum(precinct => reported(@report_in(precinct, count)))
    and every choice: Size {
      (total?.tally.get(choice) else 0)
        == region.precincts.sum(precinct => votes_of(@report_in(precinct, count), choice))
    }
}

spec fn reported(report: Report?) -> Int {
  if report is none { 0 } else { 1 }
}

spec fn votes_of(report: Report?, choice: Size) -> Int { report?.tally.get(choice) else 0 }

// In every count, each region's totals are the sums of its precincts' reports.
pub spec fn State.adds_up(self, election: Election) -> Bool {
  @has_no_later_rows() and every region in election.regions {
    every count in 0..=@latest { @is_sum(@total_in(region.id, count), region, count) }
  }
}

spec fn State.has_no_later_rows(self) -> Bool {
  every id: Text, count: CountNumber {
    count <= @latest or (@is_untouched(id, count) and @totals.row((id, count)) is none)
  }
}

spec fn State.is_untouched(self, precinct: Text, count: Int) -> Bool {
  @reports.row((precinct, count)) is none and @withdrawals.row((precinct, count)) is none
}

// Whether every count that `before` had is still the same.
pub spec fn State.keeps_counts_of(self, before: State) -> Bool {
  @latest >= before.latest and every id: Text, count: CountNumber {
    count > before.latest
      or (@report_in(id, count) == before.report_in(id, count)
        and @total_in(id, count) == before.total_in(id, count))
  }
}

pub proof fn empty_state_adds_up(election: Election) { claim State {}.adds_up(election) }

// No report that has ever entered a count has a version above both its precinct's present one and
// the highest that was withdrawn.
pub spec fn State.bounds_past_versions(self) -> Bool {
  @has_no_later_rows() and every precinct: Text, count: CountNumber {
    if count >= 1 and @reports.row((precinct, count)) is some(past) {
      past.version <= (@report_in(precinct, @latest)?.version else 0)
        or past.version <= @withdrawn_by(precinct, @latest)
    }
  }
}

pub proof fn empty_state_bounds_past_versions() { claim State {}.bounds_past_versions() }

// ## Lemmas

proof fn report_stays(state: State, precinct: Text, from: CountNumber, to: CountNumber) {
  require from <= to, every count in from + 1..=to { state.is_untouched(precinct, count) }
  claim state.report_in(precinct, to) == state.report_in(precinct, from)
}

proof fn total_stays(state: State, region: Text, from: CountNumber, to: CountNumber) {
  require from <= to, every count in from + 1..=to { state.totals.row((region, count)) is none }
  claim state.total_in(region, to) == state.total_in(region, from)
}

// Whether this is `before` with one more count, whose rows are for that precinct and region.
spec fn State.follows(self, before: State, precinct: Text, region: Text) -> Bool {
  @latest == before.latest + 1
    and @reports.differs_only_at(before.reports, (precinct, @latest))
    and @withdrawals.differs_only_at(before.withdrawals, (precinct, @latest))
    and @totals.differs_only_at(before.totals, (region, @latest))
}

proof fn new_count_changes_one_row(before: State, after: State, precinct: Text, region: Text) {
  require after.follows(before, precinct, region)

  claim after.keeps_counts_of(before)
  claim if before.has_no_later_rows() {
    after.has_no_later_rows() and every id: Text {
      (id == precinct or after.report_in(id, after.latest) == before.report_in(id, before.latest))
        and (id == region or after.total_in(id, after.latest) == before.total_in(id, before.latest))
    }
  }
}

// Whether `total` is `was` with one precinct's `earlier` report replaced by `later`, which is
// none for a withdrawal.
spec fn is_updated(
  total: RegionTotal?,
  was: RegionTotal?,
  earlier: Report?,
  later: Report?,
) -> Bool {
  (total?.precincts_reported else 0)
      == (was?.precincts_reported else 0) - reported(earlier) + reported(later)
    and every choice: Size {
      (total?.tally.get(choice) else 0)
        == (was?.tally.get(choice) else 0) - votes_of(earlier, choice) + votes_of(later, choice)
    }
}

proof fn sum_is_kept(before: State, after: State, region: Region, count: CountNumber) {
  require after.keeps_counts_of(before), count <= before.latest
  require before.is_sum(before.total_in(region.id, count), region, count)

  claim after.is_sum(after.total_in(region.id, count), region, count)
}

proof fn sum_is_updated(before: State, after: State, region: Region, precinct: Id) {
  spec was = before.latest
  spec now = after.latest

  require region.precincts.all_distinct(id => id)
  require before.is_sum(before.total_in(region.id, was), region, was)
  require every id: Text {
    id == precinct or after.report_in(id, now) == before.report_in(id, was)
  }

  require if region.precincts.has(precinct) {
    is_updated(
      after.total_in(region.id, now),
      before.total_in(region.id, was),
      before.report_in(precinct, was),
      after.report_in(precinct, now),
    )
  } else {
    after.total_in(region.id, now) == before.total_in(region.id, was)
  }

  claim after.is_sum(after.total_in(region.id, now), region, now)

  prove every choice: Size {
    (after.total_in(region.id, now)?.tally.get(choice) else 0)
      == region.precincts.sum(id => votes_of(after.report_in(id, now), choice))
  }
}

proof fn new_count_adds_up(
  before: State,
  after: State,
  election: Election,
  precinct: Id,
  home: Text,
) {
  spec was = before.latest
  spec now = after.latest

  require after.follows(before, precinct, home)
  require every region in election.regions { region.precincts.has(precinct) == (region.id == home) }
  require not before.has_no_later_rows()
    or is_updated(
      after.total_in(home, now),
      before.total_in(home, was),
      before.report_in(precinct, was),
      after.report_in(precinct, now),
    )

  claim if before.adds_up(election) { after.adds_up(election) }

  new_count_changes_one_row(before, after, precinct, home)
  if before.adds_up(election) {
    prove every region in election.regions {
      every count in 0..=now {
        after.is_sum(after.total_in(region.id, count), region, count)
      }
    } by {
      if count == now {
        sum_is_updated(before, after, region, precinct)
      } else {
        sum_is_kept(before, after, region, count)
      }
    }
  }
}

proof fn new_count_bounds_past_versions(before: State, after: State, precinct: Text, region: Text) {
  spec now = after.latest

  require after.follows(before, precinct, region)
  require if before.has_no_later_rows() {
    after.withdrawals.row((precinct, now)) is not none
      or (after.reports.row((precinct, now))?.version else 0)
        > (before.report_in(precinct, before.latest)?.version else 0)
  }

  claim if before.bounds_past_versions() { after.bounds_past_versions() }
}
