// Runs the built server with a low limit on open files, and as many idle readers as it lets in. The
// store needs more files as it grows, and every report has to be saved.
import net
import random
import settings
import tasks
import ./support/built_server { connect_loader, fill_server, start_server, stop_cleanly, token }
import ./support/long_ballots { with_random_votes }

const loaders = 4
const reports_each = 3_000
const shape = long_ballots.shape_of(regions: loaders, precincts_each: reports_each)

// However large the count grows, README.md promises it three quarters of the files.
fn leave_files_for_the_store(port: net.Port, open_files: Int) {
  server = start_server(port, shape.election_json(), open_files: open_files)
  readers = fill_server(port, "PIN")
  signed_in = fill_server(port, "AUTH {token}")
  if readers.is_empty() or signed_in.is_empty() or readers.size + signed_in.size > open_files / 4 {
    panic("{open_files} files gave places to {readers.size} readers and {signed_in.size} loaders")
  }

  stop_cleanly(server)
}

fn report_past_idle_readers(port: net.Port) {
  server = start_server(port, shape.election_json(), open_files: 128)
  var clients = List.filled_by(loaders, _ => connect_loader(port))
  var crowd = fill_server(port, "PIN")

  tasks.each(edit clients, (region, loader) => {
    var rng = random.new(u64(region))
    tallies = List.filled_by(50, _ => with_random_votes(shape, region, edit rng))
    for number in 0..reports_each {
      loader.ask("REPORT {shape.precinct(region, number)} 1 {tallies[number % 50]}", "added")
    }
  })

  crowd[0].ask("PIN", "count={loaders * reports_each}")
  stop_cleanly(server)
}

fn main() {
  port = settings.port("PORT") else panic("PORT isn't set")
  for open_files in [64, 128, 256, 512, 1_024] { leave_files_for_the_store(port, open_files) }

  report_past_idle_readers(port)
}
