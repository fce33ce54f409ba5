// The only code that changes the published count. A change refuses a request by failing with a
// Rejection, and then nothing is saved.
import net
import server/auth_throttle
import server/config
import server/rules
import server/saved_state
import ./election { Election }
import ./election_file { Id }
import ./rejection { Rejection }
import ./state { CountNumber, database, Receipt, State, Version }
import ./votes { Votes }

// Only `authenticate` makes one, and `commit` and `withdraw` need one. Tokens don't change while
// the server runs.
pub type Loader { pub readonly name: Text }

pub fn authenticate(socket: net.Conn, token: Str, tokens: config.Tokens) -> Loader {
  claim succeeds == (auth_throttle.verify_token_text returned :valid(_))
  claim before auth_throttle.verify_token_text(_, tried, known) {
    tried == token and identical(known, tokens)
  }

  match auth_throttle.verify_token_text(socket, token, tokens) {
    :valid(name) => Loader { name }
    :invalid => fail Rejection.bad_token
    :try_later => fail Rejection.try_later
  }
}

// Returns once the report is safely on disk.
pub fn Loader.commit(
  self,
  election: Election,
  precinct: Id,
  version: Version,
  named_votes: Map<Id, Votes>,
) -> Receipt {
  // What's committed is what was reported, with each number under its own choice.
  claim before State.commit(_, for_election, for_precinct, for_version, tally) {
    identical(for_election, election)
      and for_precinct == precinct
      and for_version == version
      and any region in election.regions {
        region.precincts.has(precinct) and region.is_tally_of(tally, named_votes)
      }
  }

  // There's one change, and a receipt is one that the store has saved.
  claim saved_state.Database.change.calls.size <= 1
  claim if succeeds {
    any saved_state.Database<State>.change<Receipt>(_, _) returned saved { saved == result }
  }

  tally = election.region_of(precinct).tally_of(named_votes)
  database.change(rules.no_caller(), (state, tx) => {
    claim if (old state).adds_up(election) { state.adds_up(election) }
    claim if (old state).bounds_past_versions() { state.bounds_past_versions() }
    claim state.keeps_counts_of(old state)

    // A report that's accepted is in the state that gets saved. Only `State.commit` refuses one.
    claim succeeds == (State.commit returned _)
    claim State.commit.calls.size == 1
    claim if succeeds {
      saved_state.Tx.rollback never called
        and state.report_in(precinct, state.latest) is some(stored)
        and stored.version == version
        and stored.tally == tally
    }

    receipt = state.commit(election, precinct, version, tally)
    if receipt.effect is not :repeated {
      tx.log_after_commit("count {receipt.count}: {@name} reported {precinct}, version {version}")
    }

    receipt
  })
}

// Returns the new count, once it's safely on disk.
pub fn Loader.withdraw(self, election: Election, precinct: Id, version: Version) -> CountNumber {
  claim before State.withdraw(_, for_election, for_precinct, for_version) {
    identical(for_election, election) and for_precinct == precinct and for_version == version
  }

  // There's one change, and the count is one that the store has saved.
  claim saved_state.Database.change.calls.size <= 1
  claim if succeeds {
    any saved_state.Database<State>.change<CountNumber>(_, _) returned saved { saved == result }
  }

  _ = election.region_of(precinct)  // As for a report, this is refused even if the store is down.
  database.change(rules.no_caller(), (state, tx) => {
    claim if (old state).adds_up(election) { state.adds_up(election) }
    claim if (old state).bounds_past_versions() { state.bounds_past_versions() }
    claim state.keeps_counts_of(old state)

    // The state that gets saved has no report for the precinct. Only `State.withdraw` refuses.
    claim succeeds == (State.withdraw returned _)
    claim State.withdraw.calls.size == 1
    claim if succeeds {
      saved_state.Tx.rollback never called
        and result == state.latest
        and if (old state).adds_up(election) { state.report_in(precinct, result) is none }
    }

    count = state.withdraw(election, precinct, version)
    tx.log_after_commit("count {count}: {@name} withdrew {precinct}, version {version}")
    count
  })
}
