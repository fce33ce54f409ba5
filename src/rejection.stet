// Why a request was rejected. A rejected request changes nothing.
import ./election_file { Id }

pub type Rejection =
  | unknown_command
  | bad_arguments
  | bad_token
  | try_later
  | not_a_loader
  | too_many_votes
  | too_many_guesses
  | no_baseline
  | not_pinned
  | not_reported
  | no_such_count
  | no_such_region(Id)
  | no_such_precinct(Id)
  | no_such_choice(Id)
  | repeated_choice(Id)
  | stale(current_version: Int)
  | withdrawn(highest_version: Int)
  | version_jump(highest_version: Int)
  | wrong_version(current_version: Int)
  | conflict

pub fn Rejection.reply(self) -> Text {
  match self {
    :unknown_command => "ERR unknown-command"
    :bad_arguments => "ERR bad-arguments"
    :bad_token => "ERR bad-token"
    :try_later => "ERR try-later"
    :not_a_loader => "ERR not-a-loader"
    :too_many_votes => "ERR too-many-votes"
    :too_many_guesses => "ERR too-many-guesses"
    :no_baseline => "ERR no-baseline"
    :not_pinned => "ERR not-pinned"
    :not_reported => "ERR not-reported"
    :no_such_count => "ERR no-such-count"
    :no_such_region(id) => "ERR no-such-region {id}"
    :no_such_precinct(id) => "ERR no-such-precinct {id}"
    :no_such_choice(id) => "ERR no-such-choice {id}"
    :repeated_choice(id) => "ERR repeated-choice {id}"
    :stale(current_version) => "ERR stale {current_version}"
    :withdrawn(highest_version) => "ERR withdrawn {highest_version}"
    :version_jump(highest_version) => "ERR version-jump {highest_version}"
    :wrong_version(current_version) => "ERR wrong-version {current_version}"
    :conflict => "ERR conflict"
  }
}

// The client may be guessing tokens, or speaking another protocol whose later lines mustn't run as
// commands.
pub fn Rejection.closes_connection(self) -> Bool {
  self is :unknown_command | :bad_token | :try_later
}
