// Times the built server's projections on the longest ballots, with 10,000 precincts and with the
// most that it allows.
import net
import settings
import tasks
import ./support/built_server { connect, connect_loader, start_server, stop_cleanly }
import ./support/long_ballots { election_json, parties, party, precinct }

const regions = 10
const reported_each = 800
const withdrawn_each = 100
const loaders_each = 4

// The parties take turns to have a precinct's 10 votes.
fn baseline_json(precincts_each: Size) -> Text {
  members = List.filled_by(regions * precincts_each, at => {
    "\"{precinct(at / precincts_each, at % precincts_each)}\":\{\"{party(at % parties)}\":10}"
  })

  "\{{members.join(",")}}"
}

// Every party gets twice its usual votes. More precincts are then reported and withdrawn.
fn load(port: net.Port, region: Int, first: Int) {
  var loader = connect_loader(port)
  for number in first..reported_each by loaders_each {
    loader.ask("REPORT {precinct(region, number)} 1 {party(number % parties)}=20", "added")
  }

  for number in first..withdrawn_each by loaders_each {
    mistaken = precinct(region, reported_each + number)
    loader.ask("REPORT {mistaken} 1 {party(1)}=999", "added")
    loader.ask("WITHDRAW {mistaken} 1", "withdrawn")
  }
}

fn check_projection(port: net.Port, precincts_each: Size, limit: Duration) {
  (counted, votes) = (20 * reported_each / parties, 20 * precincts_each / parties)
  var analyst = connect(port)
  analyst.ask("PROJECT on", "OK")
  analyst.ask("GUESS {precinct(0, reported_each)} {party(0)}=1000000", "OK")
  for (request, expected) in [
    ("SOURCES r9", "counted={counted} guessed=0 projected={votes - counted} "),
    ("SOURCES r0", "guessed=1000000 projected={votes - counted - 20} "),
    ("WHATIF PARTIES limit=1000", "votes={regions * votes} "),
    ("WHATIF AWARDS limit=1000", "region=r0 seat=1 winner={party(0)}/"),
    ("CHANGES limit=1000", "to={party(0)}/"),
    ("GUESSES", "used=true"),
  ] {
    began = Clock.monotonic()
    analyst.ask("PIN", "count={regions * (reported_each + 2 * withdrawn_each)}")
    analyst.ask(request, expected)
    if Clock.monotonic() - began > limit { panic("{request} took over {limit}") }
  }
}

fn main() {
  port = settings.port("PORT") else panic("PORT isn't set")
  for (precincts_each, limit) in [(1_000, 500ms), (50_000, 3s)] {
    (election, baseline) = (election_json(regions, precincts_each), baseline_json(precincts_each))
    server = start_server(port, election, baseline, data_folder: "data-{precincts_each}")
    _ = tasks.map_index(regions * loaders_each, at => load(port, at % regions, at / regions))
    check_projection(port, precincts_each, limit)
    stop_cleanly(server)
  }
}
