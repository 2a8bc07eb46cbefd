// Handles one station's connection: it passes each line to the cart's owner, and sends what arrives
// in the station's outbox.
import net
import tasks
import server/listener
import server/mailbox
import ./layout { Layout }
import ./outbox { Outboxes }
import ./owner { Request, Requests }
import ./protocol { max_line_size }

pub const options: listener.Options = listener.Options {
  shutdown_timeout: 4s,
  read_timeout: 60s,
  files_per_connection: 0,
}

// A bad line closes the connection, since the client may be speaking some other protocol.
pub fn handle_connection(edit connection: listener.Connection, layout: Layout) {
  connection.mark_idle()
  station = protocol.parse_station(connection.read_line(max_line_size), layout)
    else return connection.send("BYE bad\n")
  session = tasks.current_unit()
  ask_owner(Request { station, session, action: :join })

  // A station may have nothing to say for a whole shift. TCP keepalive drops a dead one.
  connection.idle_timeout = forever
  loop {
    match Outboxes.collect(station, session) {
      :lines(lines) => connection.send(lines)
      :dismissed(why) => return connection.send("BYE {why.name}\n")
    }

    connection.mark_idle()
    line = connection.read_line_or(
      max_line_size,
      outbox.news_for(station),
      () => Outboxes.has_news(station, session),
    ) else continue

    command = protocol.parse_command(line) else return connection.send("BYE bad\n")
    ask_owner(Request { station, session, action: :command(command) })
  }
}

// The call fails only if the server is stopping. The request may have been carried out, so the
// connection is reset with no answer.
fn ask_owner(request: Request) {
  mailbox.call(Requests, request) catch _ { fail listener.EndReason.aborted }
}

pub fn send_goodbye(socket: net.Conn, reason: listener.EndReason) {
  match reason {
    :too_long => _ = Net.write(socket, "BYE bad\n")
    :full => _ = Net.write(socket, "BYE busy\n")
    :idle => _ = Net.write(socket, "BYE idle\n")
    :draining => _ = Net.write(socket, "BYE stopping\n")
    :stopped(_) | :closed | :aborted => {}
  }
}
