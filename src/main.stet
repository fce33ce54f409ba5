// seats --listen HOST:PORT --election FILE [--data FOLDER]
//
// An election results server with a line-based protocol. README.md lists the commands.
import cli
import io
import json
import net
import system
import tasks
import server/config
import server/listener
import server/saved_state
import server/saved_state_disk
import ./election { Election }
import ./election_file { ElectionFile }
import ./state { database }
import ./talk

data Options is cli.Cli {
  listen: net.Address,  // where clients connect
  election: cli.File,   // the JSON file that describes the election
  data: cli.File?,      // the folder that holds the count (data by default)
}

fn read_election(path: Path) -> Election {
  Election(json.decode_strict<ElectionFile>(io.read(path))) catch e {
    fail config.exit_error(2, "can't use the election file: {e}")
  }
}

fn serve(address: net.Address, election: Election) {
  has_listened = listener.serve(
    address.host,
    address.port,
    talk.options,
    port => Console.line("listening on {address.line_with_port(port)}"),
    connection => talk.handle_connection(edit connection, election),
    talk.send_goodbye,
  )
  if not has_listened { tasks.quit(1) }
}

fn main() {
  system.private_file_modes()
  options = cli.read<Options>("seats")
  election = read_election(options.election.path())
  data: Path = options.data?.path() else "data"
  with saved_state.Store = saved_state_disk.open_in(database, data) {
    database.upkeep().run(() => serve(options.listen, election))
  }
}
