// Parses a line into a request. README.md lists the commands.
import ./counts
import ./election_file { Id }
import ./paging { Limit, Page }
import ./rejection { Rejection }
import ./scenario
import ./state { Version }
import ./views { View }
import ./votes { Votes }

pub type Request =
  | sign_in(token: Text)
  | report(precinct: Id, version: Version, named_votes: Map<Id, Votes>)
  | withdraw(precinct: Id, version: Version)
  | pin(count: Int?)
  | assume(region: Id, named_votes: Map<Id, Votes>)
  | guess(precinct: Id, named_votes: Map<Id, Votes>)
  | project(is_on: Bool)
  | clear
  | list_published(counts.Listing, Page)
  | list_scenario(scenario.Listing, Page)

pub fn parse(line: [u8]) -> Request {
  text = line.utf8() else fail Rejection.unknown_command
  words = text.words().list()
  match words[..] {
    ["AUTH", _, ..] => :sign_in(text.trim().trim_prefix("AUTH").trim_start())
    ["REPORT", precinct, version, ..] =>
      :report(parse_id(precinct), parse_version(version), parse_votes(words[3..]))
    ["WITHDRAW", precinct, version] => :withdraw(parse_id(precinct), parse_version(version))
    ["PIN"] => :pin(none)
    ["PIN", count] => :pin(parse_number(count))
    ["ASSUME", region, ..] => :assume(parse_id(region), parse_votes(words[2..]))
    ["GUESS", precinct, ..] => :guess(parse_id(precinct), parse_votes(words[2..]))
    ["PROJECT", "on"] => :project(true)
    ["PROJECT", "off"] => :project(false)
    ["CLEAR"] => :clear
    [word, ..] if is_command(word) => {
      first_option = words.find_where(each => each.has('=')) else words.size
      parse_listing(words[..first_option], parse_page(words[first_option..]))
    }
    else => fail Rejection.unknown_command
  }
}

pub fn is_sign_in(line: [u8]) -> Bool {
  (parse(line) is :sign_in(_)) catch _ { false }
}

fn is_command(word: Str) -> Bool {
  word is "AUTH" | "REPORT" | "PIN" | "PRECINCTS" | "PRECINCT" | "REGIONS" | "PARTIES"
    | "CANDIDATES" | "AWARDS" | "ASSUME" | "CLEAR" | "ASSUMED" | "WHATIF" | "CHANGES" | "GUESS"
    | "GUESSES" | "SOURCES" | "PROJECT" | "WITHDRAW"
}

fn parse_listing(words: [Str], page: Page) -> Request {
  match words {
    ["PRECINCTS", region] => :list_published(:precincts(parse_id(region)), page)
    ["PRECINCT", precinct] => :list_published(:precinct(parse_id(precinct)), page)
    ["WHATIF", ..] => :list_scenario(:results(parse_view(words[1..])), page)
    ["ASSUMED"] => :list_scenario(:assumed, page)
    ["GUESSES"] => :list_scenario(:guesses, page)
    ["SOURCES", region] => :list_scenario(:sources(parse_id(region)), page)
    ["CHANGES"] => :list_scenario(:changes(none), page)
    ["CHANGES", region] => :list_scenario(:changes(parse_id(region)), page)
    else => :list_published(:results(parse_view(words)), page)
  }
}

fn parse_view(words: [Str]) -> View {
  match words {
    ["REGIONS"] => :regions
    ["PARTIES"] => :national_parties
    ["PARTIES", region] => :regional_parties(parse_id(region))
    ["CANDIDATES", region] => :candidates(parse_id(region))
    ["AWARDS"] => :awards(none)
    ["AWARDS", region] => :awards(parse_id(region))
    else => fail Rejection.bad_arguments
  }
}

// Reads words such as `skip=200 limit=50`.
fn parse_page(words: [Str]) -> Page {
  var page = Page {}
  for word in words {
    (name, number) = parse_pair(word)
    match name {
      "skip" => page.skip = Size.of(number) else fail Rejection.bad_arguments
      "limit" => page.limit = Limit.of(number) else fail Rejection.bad_arguments
      else => fail Rejection.bad_arguments
    }
  }

  page
}

// Reads words such as `heron=12 ada=30`.
fn parse_votes(words: [Str]) -> Map<Id, Votes> {
  var named_votes = Map<Id, Votes>(), total = 0
  for word in words {
    (name, count) = parse_pair(word)
    choice = parse_id(name)
    if named_votes.has(choice) { fail Rejection.repeated_choice(choice) }
    if count > votes.max_request_votes - total { fail Rejection.too_many_votes }
    total += count
    named_votes[choice] = count
  }

  named_votes
}

fn parse_pair(word: Str) -> (Str, Int) {
  (name, number) = word.cut('=')
  (name, parse_number(number else fail Rejection.bad_arguments))
}

fn parse_id(word: Str) -> Id { Id.of(word) else fail Rejection.bad_arguments }

fn parse_number(word: Str) -> Int { word.parse_digits(10) else fail Rejection.bad_arguments }

fn parse_version(word: Str) -> Version {
  Version.of(parse_number(word)) else fail Rejection.bad_arguments
}
