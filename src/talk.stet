// How every connection begins and ends. Its first line says whether it's a station's, which
// station.stet then serves, or a CART reader's, which cart_reader.stet does.
import net
import server/listener
import ./cart_reader
import ./layout { Layout }
import ./protocol { Goodbye, max_line_size }
import ./station

pub const options: listener.Options = listener.Options {
  shutdown_timeout: 4s,
  read_timeout: 60s,
  files_per_connection: 0,
  accept_queue_timeout: forever,  // A station that has queued behind readers mustn't be refused.
}

// A bad line closes the connection, since the client may be speaking some other protocol.
pub fn handle_connection(edit connection: listener.Connection, layout: Layout) {
  connection.mark_idle()
  greeting = protocol.parse_greeting(connection.read_line(max_line_size), layout)
    else return connection.send(Goodbye.bad.line)
  match greeting {
    :station(position) => station.serve(edit connection, position)
    :cart => cart_reader.serve(edit connection)
  }
}

pub fn send_goodbye(socket: net.Conn, reason: listener.EndReason) {
  goodbye: Goodbye = match reason {
    :too_long => :bad
    :full => :busy
    :idle => :idle
    :draining => :stopping
    :stopped(_) | :closed | :aborted => return
  }

  _ = Net.write(socket, goodbye.line)
}
