// Lets in each new connection as a loader or a reader, or else turns it away.
import net
import server/listener
import server/slots
import ./protocol
import ./session { Context }
import ./talk { converse, next_line }

pub fn handle_connection(edit connection: listener.Connection, context: Context) {
  var line = next_line(edit connection)

  // A client that tries to sign in either becomes a loader or is disconnected.
  if protocol.is_sign_in(line) { return converse(edit connection, context, edit line) }

  readers = context.capacity.readers
  slots.try_run(readers, "all", () => converse(edit connection, context, edit line))
    else turn_away(connection.socket)
}

// The listener would wait for the reader to stop sending, and it's in one of the loaders' places.
fn turn_away(socket: net.Conn) {
  send_goodbye(socket, :full)
  Net.shutdown(socket)
  Net.close(socket)
}

pub fn send_goodbye(socket: net.Conn, reason: listener.EndReason) {
  match reason {
    :full => _ = Net.write(socket, "ERR full\n")
    :too_long => _ = Net.write(socket, "ERR too-long\n")
    :draining | :idle | :stopped(_) | :closed | :aborted => {}
  }
}
