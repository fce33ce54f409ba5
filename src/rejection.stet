// Why a request was rejected. A rejected request changes nothing.
import ./election_file { Id }

pub type Rejection =
  | unknown_command
  | bad_arguments
  | too_many_votes
  | no_such_precinct(Id)
  | no_such_choice(Id)
  | repeated_choice(Id)
  | stale(current_version: Int)
  | conflict

pub fn Rejection.reply(self) -> Text {
  match self {
    :unknown_command => "ERR unknown-command"
    :bad_arguments => "ERR bad-arguments"
    :too_many_votes => "ERR too-many-votes"
    :no_such_precinct(id) => "ERR no-such-precinct {id}"
    :no_such_choice(id) => "ERR no-such-choice {id}"
    :repeated_choice(id) => "ERR repeated-choice {id}"
    :stale(current_version) => "ERR stale {current_version}"
    :conflict => "ERR conflict"
  }
}
