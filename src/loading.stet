// The only code that changes the published count.
import server/rules
import ./election { Election }
import ./election_file { Id }
import ./rejection { Rejection }
import ./state { database, Receipt, Report, Version }
import ./votes { Votes }

// A change can't fail with a Rejection, so it returns one.
type Outcome = accepted(Receipt) | rejected(Rejection)

// Returns once the report is safely on disk.
pub fn commit(
  election: Election,
  precinct: Id,
  version: Version,
  named_votes: Map<Id, Votes>,
) -> Receipt {
  region = election.region_of(precinct)
  report = Report { version, tally: region.tally_of(named_votes) }
  outcome = database.change(rules.no_caller(), (state, tx) => {
    receipt = state.commit(election, precinct, report) catch reason {
      tx.rollback()
      return Outcome.rejected(reason)
    }

    Outcome.accepted(receipt)
  })

  match outcome {
    :accepted(receipt) => receipt
    :rejected(reason) => fail reason
  }
}
