// Runs the built server on the largest election that it allows: 500,000 precincts, 50,000
// candidates, and 1,000 seats in each region. Loaders and analysts work at once, and then the
// server is killed and started again.
import exec
import net
import settings
import tasks
import ./support/built_server { Client, connect, connect_loader, start_server, stop_cleanly }
import ./support/long_ballots { choices, for_every_choice, list_size }

const regions = 10
const shape = long_ballots.shape_of(regions, precincts_each: 50_000)

// Each of 20 precincts is reported and then corrected. One more is reported and then withdrawn.
fn load(port: net.Port, region: Int) {
  var loader = connect_loader(port)
  for (version, votes, effect) in [(1, 7, "added"), (2, 190_000, "replaced")] {
    tally = for_every_choice(shape, region, votes)
    for number in 0..20 {
      loader.ask("REPORT {shape.precinct(region, number)} {version} {tally}", effect)
    }
  }

  mistaken = shape.precinct(region, 20)
  loader.ask("REPORT {mistaken} 1 {for_every_choice(shape, region, 190_000)}", "added")
  loader.ask("WITHDRAW {mistaken} 1", "withdrawn")
}

fn analyze(port: net.Port, region: Int) {
  var analyst = connect(port)
  analyst.ask("PIN 0", "count=0")
  analyst.ask("ASSUME r{region} {for_every_choice(shape, region, 1)}", "OK")
  analyst.ask("ASSUMED limit=1000", "of={choices} ")
  analyst.ask("CHANGES limit=1000", "rows=1000 of=1000 ")
  analyst.ask("AWARDS", "of=0 ")
}

// All the parties tie, so each wins five seats in each region, and the last goes to the last party.
fn check_results(port: net.Port) {
  var reader = connect(port)
  reader.ask("PIN", "count=420")
  reader.ask("REGIONS", "reported=20 seats=1000 filled=1000 votes={20 * 190_000 * choices}")
  reader.ask("PARTIES limit=1000", "seats=50\n")
  reader.ask("PARTIES r9 limit=1000", "seats=5\n")
  reader.ask("CANDIDATES r9 skip=4000 limit=1000", "rows=1000 of=5000 next=none")
  reader.ask("AWARDS skip=9000 limit=1000", "region=r9 seat=1000 winner={shape.party(199)}/")
  check_margins(edit reader)
  reader.ask("PRECINCTS r9 limit=1000", "version=2 votes={190_000 * choices}")
  reader.ask("PRECINCT {shape.precinct(9, 19)} limit=1000", "version=2 rows=1000 of={choices} ")
  reader.ask("ASSUME r0 {shape.party(0)}=1000000000", "OK")
  reader.ask("WHATIF PARTIES r0", "seats={list_size}\n")
  reader.ask("CHANGES", "of=20 ")
}

// A fifth more votes would win a party a sixth seat.
fn check_margins(edit reader: Client) {
  needs = 20 * 190_000 * (list_size + 1) / 5
  began = Clock.monotonic()
  reader.ask("AWARDS limit=1000", "/6 challenger-needs={needs} ")
  if Clock.monotonic() - began > 1s { panic("a full page of awards took over a second") }
}

fn main() {
  port = settings.port("PORT") else panic("PORT isn't set")
  election = shape.election_json()

  first = start_server(port, election)
  _ = tasks.all(
    () => tasks.map_index(regions, region => load(port, region)),
    () => tasks.map_index(50, analyst => analyze(port, analyst % regions)),
  )
  check_results(port)
  _ = exec.stop(first, :kill, 10s)

  second = start_server(port, election)
  check_results(port)
  stop_cleanly(second)
}
