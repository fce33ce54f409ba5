// Parses a line into a request. README.md lists the commands.
import ./election_file { Id }
import ./rejection { Rejection }
import ./state { Version }
import ./votes { Votes }

pub type Request =
  | sign_in(token: Text)
  | report(precinct: Id, version: Version, named_votes: Map<Id, Votes>)

pub fn parse(line: [u8]) -> Request {
  text = line.utf8() else fail Rejection.unknown_command
  words = text.words().list()
  match words[..] {
    ["AUTH", token] => :sign_in(token)
    ["REPORT", precinct, version, ..] =>
      :report(parse_id(precinct), parse_version(version), parse_votes(words[3..]))
    [word, ..] if is_command(word) => fail Rejection.bad_arguments
    else => fail Rejection.unknown_command
  }
}

fn is_command(word: Str) -> Bool { word is "AUTH" | "REPORT" }

// Reads words such as `heron=12 ada=30`.
fn parse_votes(words: [Str]) -> Map<Id, Votes> {
  var named_votes = Map<Id, Votes>(), total = 0
  for word in words {
    (name, number) = word.cut('=')
    choice = parse_id(name)
    count = parse_number(number else fail Rejection.bad_arguments)
    if named_votes.has(choice) { fail Rejection.repeated_choice(choice) }
    if count > votes.max_request_votes - total { fail Rejection.too_many_votes }
    total += count
    named_votes[choice] = count
  }

  named_votes
}

fn parse_id(word: Str) -> Id { Id.of(word) else fail Rejection.bad_arguments }

fn parse_number(word: Str) -> Int { word.parse_digits(10) else fail Rejection.bad_arguments }

fn parse_version(word: Str) -> Version {
  Version.of(parse_number(word)) else fail Rejection.bad_arguments
}
