// The published count, as it's stored. Each accepted report or withdrawal makes a new count, and
// they're numbered from 1. Rows are only ever added, so every earlier count can still be read.
part history

import server/saved_state
import server/store
import ./election { Election, Region }
import ./election_file { Id }
import ./rejection { Rejection }
import ./votes { Tally }

// This is enough for a first version that's a time in milliseconds.
const max_version_jump = 10_000_000_000_000

pub type CountNumber = Int where it >= 0
pub type Version = Int where it >= 1

pub data Report { region: Id, version: Version, tally: Tally }
data Withdrawal { region: Id }
pub data RegionTotal { precincts_reported: Size, tally: Tally }

pub type State {
  // A tally lists votes by position, so it can only be read with the election that it was made for.
  election_fingerprint: Text? = none,
  pub readonly latest: CountNumber = 0,
  // Each precinct's reports, by the count that they entered.
  reports: store.Table<(Text, Int), Report, store.OnDisk, ReportIndexes> = store.Table(),
  // The counts in which each precinct's report was taken back.
  withdrawals: store.Table<(Text, Int), Withdrawal, store.OnDisk, WithdrawalIndexes> =
    store.Table(),
  // Each region's totals, by the count that changed them.
  totals: store.Table<(Text, Int), RegionTotal, store.OnDisk> = store.Table(),
}

// The index tells who has reported without reading the reports, which may take gigabytes.
data ReportIndexes { count: store.Index<Int> }

ReportIndexes is store.Indexes<(Text, Int), Report> {
  fn add_keys(edit self, key: (Text, Int), _report: Report) { @count.add(key.1) }
}

data WithdrawalIndexes { count: store.Index<Int> }

WithdrawalIndexes is store.Indexes<(Text, Int), Withdrawal> {
  fn add_keys(edit self, key: (Text, Int), _withdrawal: Withdrawal) { @count.add(key.1) }
}

pub State is store.Tables

pub const database = saved_state.Database<State>.new()

pub State is saved_state.Stored {
  // This runs after every change, and nothing is saved if a rule is broken.
  fn rules(before: State, after: State, edit tx: saved_state.Tx) {
    new_counts = after.latest - before.latest
    new_reports = after.reports.total_change(before.reports, _ => 1)
    new_withdrawals = after.withdrawals.total_change(before.withdrawals, _ => 1)
    adds_only_a_count = 0 <= new_counts <= 1
      and new_reports + new_withdrawals == new_counts
      and after.totals.total_change(before.totals, _ => 1) == new_counts
      and after.reports.all_changes(before.reports, (key, _, _) => key.1 > before.latest)
      and after.withdrawals.all_changes(before.withdrawals, (key, _, _) => key.1 > before.latest)
      and after.totals.all_changes(before.totals, (key, _, _) => key.1 > before.latest)
    kept_history = tx.keeps_rule(
      "a count has one new report or withdrawal, and earlier counts never change",
      adds_only_a_count,
    )
    proved require kept_history

    totals_follow = after.reports.all_changes(before.reports, (key, _, report) => {
      report is some(later) and is_counted_once(before, after, key.0, later)
    })

    kept_totals =
      tx.keeps_rule("a report replaces the earlier one in its region's totals", totals_follow)
    proved require kept_totals

    totals_fall = after.withdrawals.all_changes(before.withdrawals, (key, _, row) => {
      row is some(withdrawal) and is_taken_out(before, after, key.0, withdrawal)
    })

    kept_withdrawals =
      tx.keeps_rule("a withdrawal takes just that report out of its region's totals", totals_fall)
    proved require kept_withdrawals

    // Otherwise a report would be taken out of totals that it was never in.
    stays_in_region = after.reports.all_changes(before.reports, (key, _, report) => {
      earlier = before.report_at(key.0, before.latest) else return true
      report?.region == earlier.report.region
    })

    tx.guard_rule("a correction is for the same region as the report before", stays_in_region)

    leaves_its_region = after.withdrawals.all_changes(before.withdrawals, (key, _, withdrawal) => {
      withdrawal?.region == before.report_at(key.0, before.latest)?.report.region
    })

    tx.guard_rule("a withdrawal is for the same region as its report", leaves_its_region)
  }
}

fn is_counted_once(before: State, after: State, precinct: Text, later: Report) -> Bool {
  earlier = before.report_at(precinct, before.latest)?.report
  old_total = before.total_at(later.region, before.latest)
  new_total = after.totals.get((later.region, after.latest)) else return false
  newly_reported = if earlier is none { 1 } else { 0 }
  later.version > (earlier?.version else 0)
    and new_total.precincts_reported == (old_total?.precincts_reported else 0) + newly_reported
    and new_total.tally.size == later.tally.size
    and every i in 0..later.tally.size {
      new_total.tally[i] - later.tally[i]
        == (old_total?.tally[i] else 0) - (earlier?.tally[i] else 0)
    }
}

fn is_taken_out(before: State, after: State, precinct: Text, withdrawal: Withdrawal) -> Bool {
  report = before.report_at(precinct, before.latest)?.report else return false
  old_total = before.total_at(withdrawal.region, before.latest) else return false
  new_total = after.totals.get((withdrawal.region, after.latest)) else return false
  new_total.precincts_reported == old_total.precincts_reported - 1
    and new_total.tally.size == report.tally.size
    and every i in 0..report.tally.size {
      new_total.tally[i] == old_total.tally[i] - report.tally[i]
    }
}

// ## Reading

// Until the first report, the store can be used for any election.
pub fn State.suits(self, election: Election) -> Bool {
  @election_fingerprint is none or @election_fingerprint == election.fingerprint
}

// `count` is the first count that includes the report.
pub data CountedReport { count: Int, report: Report }

// Returns none if the precinct hadn't reported by that count, or not since its last withdrawal.
pub fn State.report_at(self, precinct: Text, count: CountNumber) -> CountedReport? {
  claim result?.report == @report_in(precinct, count)
  claim if result is some(found) { @reports.row((precinct, found.count)) == found.report }

  last = @last_report(precinct, count) else return none
  withdrawn = @last_withdrawal(precinct, count) else 0
  proof report_stays(self, precinct, max(last.count, withdrawn), count)
  if withdrawn > last.count { none } else { last }
}

// Returns the precinct's last report up to that count, even if it was withdrawn.
fn State.last_report(self, precinct: Text, count: CountNumber) -> CountedReport? {
  claim if result is some(last) {
    1 <= last.count <= count and @reports.row((precinct, last.count)) == last.report
  }

  claim every later in (result?.count else 0) + 1..=count {
    @reports.row((precinct, later)) is none
  }

  var rows = @reports.all().from((precinct, 1)).through((precinct, count)).reversed()
  spec left = rows.rows_left()
  prove every at in 1..=count {
    left.has((precinct, at)) == (@reports.row((precinct, at)) is not none)
  }

  row = try rows.next()
  prove row.key().0 == precinct
  prove every at in row.key().1 + 1..=count { not left.has((precinct, at)) }
  CountedReport { count: row.key().1, report: row.value() }
}

// Returns the last count, up to that one, in which the precinct's report was withdrawn.
fn State.last_withdrawal(self, precinct: Text, count: CountNumber) -> CountNumber? {
  claim if result is some(last) {
    1 <= last <= count and @withdrawals.row((precinct, last)) is not none
  }

  claim every later in (result else 0) + 1..=count { @withdrawals.row((precinct, later)) is none }

  if @withdrawals.size() == 0 { return none }  // Even an empty table takes time to search.
  var rows = @withdrawals.all().from((precinct, 1)).through((precinct, count)).reversed()
  (try rows.next()).key().1
}

// Returns none if none of the region's precincts had reported by that count.
pub fn State.total_at(self, region: Text, count: CountNumber) -> RegionTotal? {
  claim result == @total_in(region, count)

  var rows = @totals.all().from((region, 1)).through((region, count)).reversed()
  row = rows.next() else {
    proof total_stays(self, region, 0, count)
    return none
  }

  proof total_stays(self, region, row.key().1, count)
  row.value()
}

// Returns each region's totals in that count, in the election's order.
pub fn State.totals_at(self, election: Election, count: CountNumber) -> List<RegionTotal> {
  claim result.size == election.regions.size
  claim if @adds_up(election) and count <= @latest {
    every at, region in election.regions { @is_sum(result[at], region, count) }
  }

  var totals = List<RegionTotal>()
  for region in election.regions {
    totals.push(@total_at(region.id, count)
      else RegionTotal { precincts_reported: 0, tally: region.empty_tally() })
  }

  totals
}

// What made a count: a report for this precinct, or else a withdrawal.
pub data Cause { precinct: Text, is_report: Bool }

// Returns the cause of each count after that one, for up to `limit` counts.
pub fn State.causes_after(self, count: CountNumber, limit: Size) -> List<Cause> {
  reported = @reports.all_by(it => it.count).after(count).through(count + limit).keys()
  withdrawn = @withdrawals.all_by(it => it.count).after(count).through(count + limit).keys()
  var causes = reported.map(key => Cause { precinct: key.0, is_report: true })

  // Both are in the order of their counts, so each withdrawal fills the next gap.
  for (precinct, at) in withdrawn {
    causes.insert(at - count - 1, Cause { precinct, is_report: false })
  }

  causes
}

// ## Committing

pub type Effect = added | replaced | repeated

// `count` is the first count that includes the report.
pub data Receipt { effect: Effect, count: Int }

// What a report does to a precinct that has this earlier one, and that highest withdrawn version.
fn effect_of(report: Report, earlier: Report?, withdrawn: Int) -> Effect {
  // A report takes effect exactly when its version is higher than both, and not by too much.
  claim (succeeds and result is not :repeated)
    == (1 <= report.version - max(earlier?.version else 0, withdrawn) <= max_version_jump)

  // A report that's sent again is confirmed again, but only if every number is the same.
  claim (succeeds and result is :repeated)
    == (earlier is some(same) and same.version == report.version and same.tally == report.tally)

  if earlier is some(current) and report.version <= current.version {
    if report.version < current.version { fail Rejection.stale(current.version) }
    if report.tally != current.tally { fail Rejection.conflict }
    return :repeated
  }

  if report.version <= withdrawn { fail Rejection.withdrawn(withdrawn) }

  highest = max(earlier?.version else 0, withdrawn)
  if report.version - highest > max_version_jump { fail Rejection.version_jump(highest) }
  if earlier is none { :added } else { :replaced }
}

pub fn State.commit(
  edit self,
  election: Election,
  precinct: Id,
  version: Version,
  tally: Tally,
) -> Receipt {
  spec held = (old self).report_in(precinct, old @latest)
  spec is_known = any region in election.regions { region.precincts.has(precinct) }

  // A report makes a count exactly when its version is higher than the present one and any
  // withdrawn one, by no more than README.md allows. Any other changes nothing.
  spec highest = max(held?.version else 0, (old self).withdrawn_by(precinct, old @latest))
  spec is_new = is_known and 1 <= version - highest <= 10_000_000_000_000
  claim is_new == (succeeds and result.effect is not :repeated)
  claim if is_new { @latest == old @latest + 1 } else { identical(self, old self) }
  claim succeeds == (is_new or (is_known and held?.version == version and held?.tally == tally))
  claim if succeeds { (result.effect is :added) == (held is none) }

  // A new report's version is higher than any that its precinct ever had. So no report enters the
  // count twice, and no retry of an earlier report or withdrawal can touch this one.
  claim if (old self).bounds_past_versions() and @latest != old @latest {
    every count in 1..=old @latest {
      ((old self).reports.row((precinct, count))?.version else 0) < version
    }
  }

  // A report leaves a higher version for its correction, unless they had all but run out before it.
  claim if succeeds and highest <= 9_223_000_000_000_000_000 { version < Int.max_value() }

  // A report that's confirmed is the precinct's in the latest count, and in the receipt's.
  claim if succeeds {
    @report_in(precinct, @latest) is some(stored)
      and stored.version == version
      and stored.tally == tally
      and @reports.row((precinct, result.count)) == stored
  }

  // No other precinct is touched, and no earlier count.
  claim if (old self).adds_up(election) {
    every other: Text {
      other == precinct or @report_in(other, @latest) == (old self).report_in(other, old @latest)
    }
  }

  claim @keeps_counts_of(old self)
  claim if (old self).adds_up(election) { @adds_up(election) }
  claim if (old self).bounds_past_versions() { @bounds_past_versions() }

  region = election.region_of(precinct).id
  report = Report { region, version, tally }
  earlier = @report_at(precinct, @latest)
  effect = effect_of(report, earlier?.report, @highest_withdrawn(precinct))
  if effect is :repeated and earlier is some(first) {
    return Receipt { effect, count: first.count }
  }

  total = updated_total(@total_at(region, @latest), earlier?.report, report)
  @election_fingerprint = election.fingerprint
  @latest += 1
  @reports.insert((precinct, @latest), report)
  @totals.insert((region, @latest), total)
  proof new_count_adds_up(old self, self, election, precinct, region)
  proof new_count_bounds_past_versions(old self, self, precinct, region)
  Receipt { effect, count: @latest }
}

// Returns the highest version that the precinct ever had withdrawn, or 0. In a data folder from
// when versions could be used again, that may not be the last.
fn State.highest_withdrawn(self, precinct: Text) -> Int {
  claim result == @withdrawn_by(precinct, @latest)

  var highest = 0
  if @withdrawals.size() == 0 { return highest }
  for row in @withdrawals.all().from((precinct, 1)).through((precinct, @latest)) {
    invariant 0 <= highest <= @withdrawn_by(precinct, @latest)
    invariant every count in 1..=@latest {
      _rest.rows_left().has((precinct, count)) or @withdrawn_in(precinct, count) <= highest
    }

    taken = @report_at(precinct, row.key().1 - 1) else panic("a withdrawal has no report")
    highest = max(highest, taken.report.version)
  }

  highest
}

// ## Withdrawing

// Returns the new count, in which the precinct has no report.
pub fn State.withdraw(
  edit self,
  election: Election,
  precinct: Id,
  version: Version,
) -> CountNumber {
  spec held = (old self).report_in(precinct, old @latest)
  spec is_known = any region in election.regions { region.precincts.has(precinct) }

  // A withdrawal makes a count exactly when it names the present version. Any other changes
  // nothing.
  claim succeeds == (is_known and held?.version == version)
  claim if succeeds { result == @latest == old @latest + 1 } else { identical(self, old self) }

  // The precinct is left with no report, and not with one that had been corrected.
  claim if succeeds and (old self).adds_up(election) { @report_in(precinct, @latest) is none }

  // No other precinct is touched, and no earlier count.
  claim if (old self).adds_up(election) {
    every other: Text {
      other == precinct or @report_in(other, @latest) == (old self).report_in(other, old @latest)
    }
  }

  claim @keeps_counts_of(old self)
  claim if (old self).adds_up(election) { @adds_up(election) }
  claim if (old self).bounds_past_versions() { @bounds_past_versions() }

  region = election.region_of(precinct).id
  report = @report_at(precinct, @latest)?.report else fail Rejection.not_reported
  if version != report.version { fail Rejection.wrong_version(report.version) }

  was = @total_at(region, @latest) else panic("a region with a report has no totals")
  total = updated_total(was, report, later: none)
  @latest += 1
  @withdrawals.insert((precinct, @latest), Withdrawal { region })
  @totals.insert((region, @latest), total)
  proof new_count_adds_up(old self, self, election, precinct, region)
  proof new_count_bounds_past_versions(old self, self, precinct, region)
  @latest
}

// ## Updating the totals

// Returns a region's totals after one precinct goes from its `earlier` report to its `later` one. A
// first report has no earlier one, and a withdrawal has no later one.
fn updated_total(was: RegionTotal?, earlier: Report?, later: Report?) -> RegionTotal {
  claim is_updated(result, was, earlier, later)

  choices = later?.tally.size else earlier?.tally.size else panic("an update has no report")
  zeros: Tally = List.filled(choices, 0)
  change_in_reported = if earlier is none { 1 } else if later is none { -1 } else { 0 }
  RegionTotal {
    precincts_reported: (was?.precincts_reported else 0) + change_in_reported,
    tally: votes.replaced(
      was?.tally else zeros,
      earlier?.tally else zeros,
      later?.tally else zeros,
    ),
  }
}
