// The published count, as it's stored. Each accepted report makes a new count, and they're numbered
// from 1. Rows are only ever added, so every earlier count can still be read.
import server/saved_state
import server/store
import ./election { Election }
import ./election_file { Id }
import ./rejection { Rejection }
import ./votes { Tally }

pub type CountNumber = Int where it >= 0
pub type Version = Int where it >= 1

pub data Report { version: Version, tally: Tally }

pub type State {
  // A tally lists votes by position, so it can only be read with the election that it was made for.
  election_fingerprint: Text? = none,
  pub readonly latest: CountNumber = 0,
  // Each precinct's reports, by the count that they entered.
  reports: store.Table<(Text, Int), Report, store.OnDisk> = store.Table(),
}

pub State is store.Tables

pub const database = saved_state.Database<State>.new()

pub State is saved_state.Stored {
  fn rules(before: State, after: State, edit tx: saved_state.Tx) {
    tx.guard_rule(
      "a report is never changed",
      after.reports.all_old_rows(before.reports, _ => false),
    )
  }
}

// Until the first report, the store can be used for any election.
pub fn State.suits(self, election: Election) -> Bool {
  @election_fingerprint is none or @election_fingerprint == election.fingerprint
}

// Returns the precinct's report as of this count, and the count that it entered.
pub fn State.report_at(self, precinct: Str, count: Int) -> (Int, Report)? {
  var rows = @reports.all().under(precinct).through((precinct, count)).reversed()
  row = try rows.next()
  (row.key().1, row.value())
}

pub type Effect = added | replaced | repeated

// `count` is the first count that includes the report.
pub data Receipt { effect: Effect, count: Int }

// What a report does to a precinct that has this earlier one.
fn effect_of(report: Report, earlier: Report?) -> Effect {
  // A report takes effect exactly when it's the precinct's first or has a higher version.
  claim (succeeds and result is not :repeated) == (report.version > (earlier?.version else 0))

  // A report that's sent again is confirmed again, but only if every number is the same.
  claim (succeeds and result is :repeated) == (earlier == report)

  current = earlier else return :added
  if report.version > current.version { return :replaced }
  if report.version < current.version { fail Rejection.stale(current.version) }
  if report.tally != current.tally { fail Rejection.conflict }
  :repeated
}

pub fn State.commit(edit self, election: Election, precinct: Id, report: Report) -> Receipt {
  earlier = @report_at(precinct, @latest)
  effect = effect_of(report, earlier.map(((_, found)) => found))
  if effect is :repeated and earlier is some((count, _)) { return Receipt { effect, count } }

  @election_fingerprint = election.fingerprint
  @latest += 1
  @reports.insert((precinct, @latest), report)
  Receipt { effect, count: @latest }
}
