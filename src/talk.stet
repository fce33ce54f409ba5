// Handles one connection: it reads each line, carries out the request, and sends the reply.
import error
import net
import server/config
import server/listener
import ./election { Election }
import ./loading { Loader }
import ./protocol { Request }
import ./rejection { Rejection }

// This fits a report that names every choice on the longest ballot.
const max_line_size = 256 << 10

pub const options: listener.Options = listener.Options {
  idle_timeout: 15m,
  request_read_timeout: 30s,
  shutdown_timeout: 4s,
  files_per_connection: 0,
}

// What all connections share. None of it changes.
pub data Context { election: Election, loader_tokens: config.Tokens }

// What the server knows of one connection.
type Session { loader: Loader? = none }

pub fn handle_connection(edit connection: listener.Connection, context: Context) {
  var session = Session {}
  loop {
    connection.mark_idle()
    line = connection.read_line(max_line_size)
    reply = session.respond(context, connection.socket, protocol.parse(line)) catch e {
      match e {
        Rejection(reason) if reason.closes_connection() =>
          return connection.send("{reason.reply()}\n")
        Rejection(reason) => reason.reply()
        error.Error(failure) => {
          Log.line("the store failed: {failure}")
          if failure.had_no_effect() { "ERR unavailable" } else { "ERR unconfirmed" }
        }
      }
    }

    connection.send("{reply}\n")
  }
}

fn Session.respond(edit self, context: Context, socket: net.Conn, request: Request) -> Text {
  election = context.election
  match request {
    :sign_in(token) => {
      @loader = loading.authenticate(socket, token, context.loader_tokens)
      "OK"
    }
    :report(precinct, version, named_votes) => {
      loader = @loader else fail Rejection.not_a_loader
      receipt = loader.commit(election, precinct, version, named_votes)
      "OK count={receipt.count} report={receipt.effect.name}"
    }
  }
}

pub fn send_goodbye(socket: net.Conn, reason: listener.EndReason) {
  match reason {
    :full => _ = Net.write(socket, "ERR full\n")
    :too_long => _ = Net.write(socket, "ERR too-long\n")
    :draining | :idle | :stopped(_) | :closed | :aborted => {}
  }
}
