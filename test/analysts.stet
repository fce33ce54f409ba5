// Fills the built server with analysts, who all ask at once. Whatever they ask, none may be cut
// off, and a loader's reports have to be saved.
import net
import settings
import tasks
import ./support/built_server { Client, connect_loader, fill_server, start_server, stop_cleanly }
import ./support/election_files { Shape }
import ./support/many_regions { regions }

// It has the most precincts, and the most lines on its ballots.
const shape = Shape { regions, seats: 1_000, precincts: 500, lists: 50, list_size: 1 }

data Analyst { client: Client, pages: List<Text> = [] }

fn Analyst.make_scenario(edit self) {
  @client.ask("PROJECT on", "OK")
  for region in 0..regions { @client.ask("ASSUME r{region} p0=5", "OK") }
}

fn gather_analysts(port: net.Port) -> List<Analyst> {
  var crowd = List<Analyst>()
  for client in take fill_server(port, "PIN") { crowd.push(Analyst { client }) }
  tasks.each(edit crowd, (_, analyst) => analyst.make_scenario())
  crowd
}

// Each has to get the page that a lone reader gets afterward, and keep its scenario.
fn ask_at_once(edit crowd: [Analyst], request: Str, times: Size) {
  tasks.each(edit crowd, (_, analyst) => {
    analyst.pages.clear()
    for _ in 0..times { analyst.pages.push(analyst.client.reply_to(request)) }
  })

  alone = crowd[0].client.reply_to(request)
  for edit analyst in crowd {
    if not alone.starts_with("OK ") or analyst.pages.any(page => page != alone) {
      panic("one of the crowd got another page for {request}")
    }

    analyst.client.ask("ASSUMED", "of={regions} ")
  }
}

fn keep_reporting(port: net.Port, number: Int) {
  var loader = connect_loader(port)
  for region in 0..50 {
    loader.ask("REPORT {shape.precinct(region, number)} 1 p0=1", "added")
  }
}

fn with_crowd<E>(port: net.Port, memory: Setting, work: fn(edit List<Analyst>) fails E) {
  baseline = shape.baseline_json(parties_each: 10, votes: 9)
  server = start_server(
    port,
    shape.election_json(),
    baseline,
    data_folder: "data-{memory}",
    memory: memory,
  )
  many_regions.load(port, shape, reported_each: 1)
  var crowd = gather_analysts(port)
  work(edit crowd)
  stop_cleanly(server)
}

const requests: List<Text> = [
  "WHATIF AWARDS",
  "WHATIF AWARDS limit=1000",
  "WHATIF REGIONS limit=1000",
  "WHATIF PARTIES",
  "WHATIF CANDIDATES r0",
  "CHANGES limit=1000",
  "SOURCES r0",
  "AWARDS limit=1000",
  "PARTIES",
  "PRECINCTS r0 limit=1000",
  "PIN 1000",
]

fn main() {
  port = settings.port("PORT") else panic("PORT isn't set")

  // The election and the baseline take two fifths of this.
  with_crowd(port, "352M", crowd => {
    for at, request in requests {
      _ = tasks.all(
        () => ask_at_once(edit crowd, request, times: 3),
        () => keep_reporting(port, 1 + at),
      )
    }
  })

  with_crowd(port, "1G", crowd => {
    if crowd.size < 120 {
      panic("README.md promises about 125 readers, and {crowd.size} got in")
    }

    ask_at_once(edit crowd, "WHATIF AWARDS", times: 3)
  })
}
