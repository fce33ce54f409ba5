// Runs the built server on the largest election that it allows: 500,000 precincts, 50,000
// candidates, and 1,000 seats in each region. Loaders and analysts work at once, and then the
// server is killed and started again.
import exec
import io
import net
import settings
import tasks
import server/listener
import ./support/built_server { ask, start_server, token, with_client }
import ./support/long_ballots {
  choices, election_json, for_every_choice, list_size, party, precinct,
}

const regions = 10

// Each of 20 precincts is reported and then corrected. One more is reported and then withdrawn.
fn load(port: net.Port, region: Int) {
  with_client(port, loader => {
    ask(edit loader, "AUTH {token}", "OK")
    for (version, votes, effect) in [(1, 7, "added"), (2, 190_000, "replaced")] {
      tally = for_every_choice(region, votes)
      for number in 0..20 {
        ask(edit loader, "REPORT {precinct(region, number)} {version} {tally}", effect)
      }
    }

    mistaken = precinct(region, 20)
    ask(edit loader, "REPORT {mistaken} 1 {for_every_choice(region, 190_000)}", "added")
    ask(edit loader, "WITHDRAW {mistaken} 1", "withdrawn")
  })
}

fn analyze(port: net.Port, region: Int) {
  with_client(port, analyst => {
    ask(edit analyst, "PIN 0", "count=0")
    ask(edit analyst, "ASSUME r{region} {for_every_choice(region, 1)}", "OK")
    ask(edit analyst, "ASSUMED limit=1000", "of={choices} ")
    ask(edit analyst, "CHANGES limit=1000", "rows=1000 of=1000 ")
    ask(edit analyst, "AWARDS", "of=0 ")
  })
}

// All the parties tie, so each wins five seats in each region, and the last goes to the last party.
fn check_results(port: net.Port) {
  with_client(port, reader => {
    ask(edit reader, "PIN", "count=420")
    ask(edit reader, "REGIONS", "reported=20 seats=1000 filled=1000 votes={20 * 190_000 * choices}")
    ask(edit reader, "PARTIES limit=1000", "seats=50\n")
    ask(edit reader, "PARTIES r9 limit=1000", "seats=5\n")
    ask(edit reader, "CANDIDATES r9 skip=4000 limit=1000", "rows=1000 of=5000 next=none")
    ask(edit reader, "AWARDS skip=9000 limit=1000", "region=r9 seat=1000 winner={party(199)}/")
    check_margins(edit reader)
    ask(edit reader, "PRECINCTS r9 limit=1000", "version=2 votes={190_000 * choices}")
    ask(edit reader, "PRECINCT {precinct(9, 19)} limit=1000", "version=2 rows=1000 of={choices} ")
    ask(edit reader, "ASSUME r0 {party(0)}=1000000000", "OK")
    ask(edit reader, "WHATIF PARTIES r0", "seats={list_size}\n")
    ask(edit reader, "CHANGES", "of=20 ")
  })
}

// A fifth more votes would win a party a sixth seat.
fn check_margins(edit reader: listener.Connection) {
  needs = 20 * 190_000 * (list_size + 1) / 5
  began = Clock.monotonic()
  ask(edit reader, "AWARDS limit=1000", "/6 challenger-needs={needs} ")
  if Clock.monotonic() - began > 1s { panic("a full page of awards took over a second") }
}

fn main() {
  port = settings.port("PORT") else panic("PORT isn't set")
  io.save("big.json", election_json(regions, precincts_each: 50_000))

  first = start_server(port)
  _ = tasks.all(
    () => tasks.map_index(regions, region => load(port, region)),
    () => tasks.map_index(50, analyst => analyze(port, analyst % regions)),
  )
  check_results(port)
  _ = exec.stop(first, :kill, 10s)

  second = start_server(port)
  check_results(port)
  if exec.stop(second, :term, 10s) is not :exited(0) { panic("the server didn't stop cleanly") }
}
