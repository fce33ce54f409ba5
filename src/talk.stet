// Talks with one client: it reads each line, has the request carried out, and sends the reply.
import error
import net
import server/listener
import ./capacity { max_line_size }
import ./protocol { Request }
import ./queues
import ./rejection { Rejection }
import ./session { Context, Session }

pub fn next_line(edit connection: listener.Connection) -> List<u8> {
  connection.mark_idle()
  connection.read_line(max_line_size)
}

// Answers `line`, and each line after it.
pub fn converse(edit connection: listener.Connection, context: Context, edit line: List<u8>) {
  var session = Session()
  loop {
    var reply = respond_in_turn(
      edit session,
      context,
      connection.socket,
      take_request(edit line),
    ) catch e {
      match e {
        Rejection(reason) if reason.closes_connection() =>
          return connection.send("{reason.reply()}\n")
        Rejection(reason) => reason.reply()
        error.Error(failure) => {
          Log.line("the store failed: {failure}")
          if failure.had_no_effect() { "ERR unavailable" } else { "ERR unconfirmed" }
        }
      }
    }

    reply.push('\n')
    connection.send(replace(edit reply, ""))  // It's freed before the next line is read.

    // Otherwise the reply is held back while the requests behind it wait for the disk.
    connection.flush()
    line = next_line(edit connection)
  }
}

// Frees the line, so that it isn't held along with the reply.
fn take_request(edit line: List<u8>) -> Request { protocol.parse(replace(edit line, [])) }

fn respond_in_turn(
  edit session: Session,
  context: Context,
  socket: net.Conn,
  request: Request,
) -> Text {
  queues.run_in_turn(request, context.capacity, () => session.respond(context, socket, request))
}
