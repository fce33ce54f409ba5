// Fills the built server with analysts, who all ask at once. None may be cut off.
import exec
import io
import net
import settings
import tasks
import ./support/built_server { ask, Client, fill_server, reply_to, start_server }
import ./support/many_regions { regions, Shape }

data Analyst { client: Client, pages: List<Text> = [] }

fn Analyst.make_scenario(edit self) {
  ask(edit @client.connection, "PROJECT on", "OK")
  for region in 0..regions { ask(edit @client.connection, "ASSUME r{region} p0=5", "OK") }
}

fn gather_analysts(port: net.Port) -> List<Analyst> {
  var crowd = List<Analyst>()
  for client in take fill_server(port, "PIN") { crowd.push(Analyst { client }) }
  tasks.each(edit crowd, (_, analyst) => analyst.make_scenario())
  crowd
}

// Each has to get the page that a lone reader gets afterward, and keep its scenario.
fn ask_at_once(edit crowd: [Analyst], request: Str, times: Size) {
  tasks.each(edit crowd, (_, analyst) => {
    analyst.pages.clear()
    for _ in 0..times {
      analyst.pages.push(reply_to(edit analyst.client.connection, request))
    }
  })

  alone = reply_to(edit crowd[0].client.connection, request)
  for edit analyst in crowd {
    if not alone.starts_with("OK ") or analyst.pages.any(page => page != alone) {
      panic("one of the crowd got another page for {request}")
    }

    ask(edit analyst.client.connection, "ASSUMED", "of={regions} ")
  }
}

fn main() {
  port = settings.port("PORT") else panic("PORT isn't set")
  shape = Shape { seats: 1_000, precincts: 500, lists: 50, list_size: 1 }
  io.save("big.json", shape.election_json())
  io.save("baseline.json", shape.baseline_json(parties_each: 10))
  memory = exec.EnvVar { name: "STET_MEMORY", value: "352M" }
  server = start_server(port, [memory], ["--baseline", "baseline.json"])
  shape.load(port, reported_each: 1)

  var crowd = gather_analysts(port)
  ask_at_once(edit crowd, "WHATIF AWARDS", times: 3)
  if exec.stop(server, :term, 10s) is not :exited(0) { panic("the server didn't stop cleanly") }
}
