// Handles one connection: it reads each line, carries out the request, and sends the reply.
import error
import net
import server/listener
import ./election { Election }
import ./loading
import ./protocol { Request }
import ./rejection { Rejection }

// This fits a report that names every choice on the longest ballot.
const max_line_size = 256 << 10

pub const options: listener.Options = listener.Options {
  idle_timeout: 15m,
  request_read_timeout: 30s,
  shutdown_timeout: 4s,
  files_per_connection: 0,
}

pub fn handle_connection(edit connection: listener.Connection, election: Election) {
  loop {
    connection.mark_idle()
    line = connection.read_line(max_line_size)
    reply = respond(election, protocol.parse(line)) catch e {
      match e {
        // The client may be speaking another protocol, so its later lines mustn't run as commands.
        Rejection(reason) if reason is :unknown_command =>
          return connection.send("{reason.reply()}\n")
        Rejection(reason) => reason.reply()
        error.Error(failure) => {
          Log.line("the store failed: {failure}")
          if failure.had_no_effect() { "ERR unavailable" } else { "ERR unconfirmed" }
        }
      }
    }

    connection.send("{reply}\n")
  }
}

fn respond(election: Election, request: Request) -> Text {
  match request {
    :report(precinct, version, named_votes) => {
      receipt = loading.commit(election, precinct, version, named_votes)
      "OK count={receipt.count} report={receipt.effect.name}"
    }
  }
}

pub fn send_goodbye(socket: net.Conn, reason: listener.EndReason) {
  match reason {
    :full => _ = Net.write(socket, "ERR full\n")
    :too_long => _ = Net.write(socket, "ERR too-long\n")
    :draining | :idle | :stopped(_) | :closed | :aborted => {}
  }
}
