// Takes connections, and reads each one's first line. That says whether it's a station's, which
// station.stet then serves, or a CART reader's, which cart_reader.stet does.
import net { LocalPort }
import serving
import server/listener
import server/mailbox
import ./cart { Cart }
import ./cart_reader
import ./door { Door }
import ./layout { Layout }
import ./outbox { Outboxes }
import ./owner { Requests }
import ./protocol { Goodbye, max_line_size }
import ./readers { Readers }
import ./station

const options: listener.Options = listener.Options {
  shutdown_timeout: 4s,
  read_timeout: 60s,
  files_per_connection: 0,
  accept_queue_timeout: forever,  // A station that has queued behind readers mustn't be refused.
}

// Serves the cart until the server is stopped. The caller provides the Journal.
pub fn serve(address: net.Address, socket: net.Conn, cart: Cart) {
  _serving = serving.begin()
  port = LocalPort.of_conn(socket) else address.port.number()
  Console.line("listening on {address.line_with_port(port)}")
  with Requests = mailbox.new(),
      Outboxes = outbox.new(),
      Readers = readers.new(),
      Door = door.new(options.effective_max_connections()) {
    listener.serve_on(
      socket,
      options,
      () => door.accept(socket),
      connection => handle_connection(edit connection, cart.rack.layout),
      send_goodbye,
      background: () => owner.run(cart),
    )
  }
}

// A bad line closes the connection, since the client may be speaking some other protocol.
fn handle_connection(edit connection: listener.Connection, layout: Layout) {
  connection.mark_idle()
  greeting = protocol.parse_greeting(connection.read_line(max_line_size), layout)
    else return connection.send(Goodbye.bad.line)
  match greeting {
    :station(position) => station.serve(edit connection, position)
    :cart => cart_reader.serve(edit connection)
  }
}

fn send_goodbye(socket: net.Conn, reason: listener.EndReason) {
  goodbye: Goodbye = match reason {
    :too_long => :bad
    :full => :busy
    :idle => :idle
    :draining => :stopping
    :stopped(_) | :closed | :aborted => return
  }

  _ = Net.write(socket, goodbye.line)
}
