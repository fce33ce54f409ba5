// Times the built server's projections on the longest ballots, with 10,000 precincts and with the
// most that it allows.
import net
import settings
import tasks
import ./support/built_server { connect, connect_loader, start_server, stop_cleanly }
import ./support/election_files { Shape }
import ./support/long_ballots { parties }

const regions = 10
const reported_each = 800
const withdrawn_each = 100
const loaders_each = 4

// Every party gets twice its usual votes. More precincts are then reported and withdrawn.
fn load(port: net.Port, shape: Shape, region: Int, first: Int) {
  var loader = connect_loader(port)
  for number in first..reported_each by loaders_each {
    loader.ask(
      "REPORT {shape.precinct(region, number)} 1 {shape.party(number % parties)}=20",
      "added",
    )
  }

  for number in first..withdrawn_each by loaders_each {
    mistaken = shape.precinct(region, reported_each + number)
    loader.ask("REPORT {mistaken} 1 {shape.party(1)}=999", "added")
    loader.ask("WITHDRAW {mistaken} 1", "withdrawn")
  }
}

fn check_projection(port: net.Port, shape: Shape, limit: Duration) {
  (counted, votes) = (20 * reported_each / parties, 20 * shape.precincts / parties)
  var analyst = connect(port)
  analyst.ask("PROJECT on", "OK")
  analyst.ask("GUESS {shape.precinct(0, reported_each)} {shape.party(0)}=1000000", "OK")
  for (request, expected) in [
    ("SOURCES r9", "counted={counted} guessed=0 projected={votes - counted} "),
    ("SOURCES r0", "guessed=1000000 projected={votes - counted - 20} "),
    ("WHATIF PARTIES limit=1000", "votes={regions * votes} "),
    ("WHATIF AWARDS limit=1000", "region=r0 seat=1 winner={shape.party(0)}/"),
    ("CHANGES limit=1000", "to={shape.party(0)}/"),
    ("GUESSES", "used=true"),
  ] {
    began = Clock.monotonic()
    analyst.ask("PIN", "count={regions * (reported_each + 2 * withdrawn_each)}")
    analyst.ask(request, expected)
    if Clock.monotonic() - began > limit { panic("{request} took over {limit}") }
  }
}

fn main() {
  port = settings.port("PORT") else panic("PORT isn't set")
  for (precincts_each, limit) in [(1_000, 500ms), (50_000, 3s)] {
    shape = long_ballots.shape_of(regions, precincts_each)
    baseline = shape.baseline_json(parties_each: 1, votes: 10)
    server =
      start_server(port, shape.election_json(), baseline, data_folder: "data-{precincts_each}")
    _ = tasks.map_index(regions * loaders_each, at => load(port, shape, at % regions, at / regions))
    check_projection(port, shape, limit)
    stop_cleanly(server)
  }
}
