// The only code that changes the published count.
import net
import server/auth_throttle
import server/config
import server/rules
import ./election { Election }
import ./election_file { Id }
import ./rejection { Rejection }
import ./state { database, Receipt, Version }
import ./votes { Votes }

// Only `authenticate` makes one, and `commit` needs one. Tokens don't change while the server runs.
pub type Loader { pub readonly name: Text }

pub fn authenticate(socket: net.Conn, token: Str, tokens: config.Tokens) -> Loader {
  match auth_throttle.verify_token_text(socket, token, tokens) {
    :valid(name) => Loader { name }
    :invalid => fail Rejection.bad_token
    :try_later => fail Rejection.try_later
  }
}

// A change can't fail with a Rejection, so it returns one.
type Outcome = accepted(Receipt) | rejected(Rejection)

// Returns once the report is safely on disk.
pub fn Loader.commit(
  self,
  election: Election,
  precinct: Id,
  version: Version,
  named_votes: Map<Id, Votes>,
) -> Receipt {
  tally = election.region_of(precinct).tally_of(named_votes)
  outcome = database.change(rules.no_caller(), (state, tx) => {
    receipt = state.commit(election, precinct, version, tally) catch reason {
      tx.rollback()
      return Outcome.rejected(reason)
    }

    if receipt.effect is not :repeated {
      tx.log_after_commit("count {receipt.count}: {@name} reported {precinct}, version {version}")
    }

    Outcome.accepted(receipt)
  })

  match outcome {
    :accepted(receipt) => receipt
    :rejected(reason) => fail reason
  }
}
