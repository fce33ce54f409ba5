// LOADERS=NAME:TOKEN,… seats --listen HOST:PORT --election FILE [--baseline FILE] [--data FOLDER]
//
// An election results server with a line-based protocol. README.md lists the commands.
import cli
import io
import net
import system
import tasks
import server/config
import server/listener
import server/saved_state
import server/saved_state_disk
import ./admission
import ./arrivals { Arrivals, Timelines }
import ./baseline { Baseline }
import ./capacity { Capacity }
import ./election { Election }
import ./election_file
import ./loading
import ./session { Context }
import ./state { database }
import ./tokens

// The count changes in only two places, which are proved to keep its sums and its history.
claim before saved_state.Database.change inside loading.Loader.commit, loading.Loader.withdraw {
  true
}

data Options is cli.Cli {
  listen: net.Address,  // where clients connect
  election: cli.File,   // the JSON file that describes the election
  baseline: cli.File?,  // the JSON file of each precinct's usual votes, for projections
  data: cli.File?,      // the folder that holds the count (data by default)
}

fn read_election(path: Path) -> Election {
  Election.parse(io.read(path)) catch election_file.Invalid(invalid) {
    fail config.exit_error(2, "can't use the election file: {invalid}")
  }
}

fn read_baseline(path: Path, election: Election) -> Baseline {
  Baseline.parse(io.read(path), election) catch election_file.Invalid(invalid) {
    fail config.exit_error(2, "can't use the baseline: {invalid}")
  }
}

fn serve(address: net.Address, context: Context) {
  has_listened = listener.serve(
    address.host,
    address.port,
    context.capacity.listening,
    port => Console.line("listening on {address.line_with_port(port)}"),
    connection => admission.handle_connection(edit connection, context),
    admission.send_goodbye,
  )
  if not has_listened { tasks.quit(1) }
}

// The exit code is 2 for a bad setting, election or baseline, 3 if the data is in use, 4 if it's
// damaged, and 1 for any other failure.
fn main() {
  system.private_file_modes()
  options = cli.read<Options>("seats")
  election = read_election(options.election.path())
  baseline = options.baseline.map(file => Frozen.of(read_baseline(file.path(), election)))
  loader_tokens = tokens.from_env()
  data: Path = options.data?.path() else "data"
  with saved_state.Store = saved_state_disk.open_in(database, data) {
    if not database.state().suits(election) {
      fail config.exit_error(2, "the data folder holds the count of a different election file")
    }

    with Arrivals = Timelines(election) {
      capacity = Capacity(election)
      context = Context { election, baseline, loader_tokens, capacity }
      database.upkeep().run(() => serve(options.listen, context))
    }
  }
}
