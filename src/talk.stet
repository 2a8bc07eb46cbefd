// Handles one connection. For a station, it passes each line to the cart's owner, and sends what
// arrives in the station's outbox.
import net
import tasks
import server/listener
import server/mailbox
import ./delivery
import ./journal { Journal }
import ./layout { Layout, Position }
import ./outbox { Outboxes }
import ./owner { Message, Request, Requests }
import ./protocol { Goodbye, max_line_size }
import ./readers { Readers }

pub const options: listener.Options = listener.Options {
  shutdown_timeout: 4s,
  read_timeout: 60s,
  files_per_connection: 0,
  accept_queue_timeout: forever,  // A station that has queued behind readers mustn't be refused.
}

// The largest cart's listing is about 2 MB, and it's copied on its way from the owner.
const cart_listing_memory = 5 << 20

// A bad line closes the connection, since the client may be speaking some other protocol.
pub fn handle_connection(edit connection: listener.Connection, layout: Layout) {
  connection.mark_idle()
  greeting = protocol.parse_greeting(connection.read_line(max_line_size), layout)
    else return connection.send(Goodbye.bad.line)
  match greeting {
    :station(station) => serve_station(edit connection, station)
    :cart => serve_reader(edit connection)
  }
}

fn serve_reader(edit connection: listener.Connection) {
  // A reader that was let in keeps its place and its socket until its listing is finished.
  claim before Readers.mark_finished(_) { send_cart returned _ }
  claim before Net.close(_) { send_cart returned _ or Readers.admit returned none }

  socket = connection.socket
  if Readers.admit(tasks.current_unit()) is some(place) {
    send_cart(edit connection)
    tasks.cancel_when(() => delivery.linger(socket), () => place.offer())
  } else {
    connection.send(Goodbye.busy.line)
    connection.flush()
    Net.shutdown(socket)
  }

  // The listener would keep the socket for some seconds more, which takes a station's room and
  // holds up a shutdown.
  Net.close(socket)
}

// The listing is this connection's own copy, so the cart's owner never waits for the reader.
fn send_cart(edit connection: listener.Connection) {
  claim before listener.Connection.send(_, _) { wait_until_saved returned _ }
  claim before ask_owner(_) { wait_until_saved never called }

  // The socket is closed after this. Unless the server is stopping, the reader has it all by then.
  claim if succeeds {
    after listener.Connection.send(_, _) returned _ {
      last Net.unacked_bytes returned 0 or listener.is_stopping returned true
    }
  }

  connection.reserve_memory(cart_listing_memory)
  listing = ask_owner(:list_cart)
  wait_until_saved(edit connection)
  delivery.send(edit connection, listing)
  delivery.wait_until_received(connection.socket)
}

fn serve_station(edit connection: listener.Connection, station: Position) {
  // Whatever is taken from the outbox is sent only after a wait for the disk that began later.
  claim before listener.Connection.send(_, _) {
    wait_until_saved.calls.size == Outboxes.collect.calls.size and wait_until_saved never failed
  }

  claim before wait_until_saved(_) {
    wait_until_saved.calls.size + 1 == Outboxes.collect.calls.size
  }

  session = tasks.current_unit()
  _ = ask_owner(:from_station(Request { station, session, action: :join }))

  // A station may have nothing to say for a whole shift. TCP keepalive drops a dead one.
  connection.idle_timeout = forever
  loop {
    mail = Outboxes.collect(station, session)
    wait_until_saved(edit connection)
    match mail {
      :lines(lines) => connection.send(lines)
      :dismissed(why) => return connection.send(why.line)
    }

    connection.mark_idle()
    line = connection.read_line_or(
      max_line_size,
      outbox.news_for(station),
      () => Outboxes.has_news(station, session),
    ) else continue

    command = protocol.parse_command(line) else return connection.send(Goodbye.bad.line)
    _ = ask_owner(:from_station(Request { station, session, action: :command(command) }))
  }
}

// Waits until every change so far is on disk, so that no crash can undo what's about to be sent.
fn wait_until_saved(edit connection: listener.Connection) {
  claim if succeeds {
    any Journal.latest() returned number {
      if number is some(awaited) { Journal.wait_for(awaited) returned :saved }
    }
  }

  latest = Journal.latest() else return
  connection.flush()  // Earlier answers needn't wait for this one.
  if Journal.wait_for(latest) is not :saved { fail listener.EndReason.aborted }
}

// The call fails only if the server is stopping. The request may have been carried out, so the
// connection is reset with no answer.
fn ask_owner(message: Message) -> Text {
  mailbox.call(Requests, message) catch _ { fail listener.EndReason.aborted }
}

pub fn send_goodbye(socket: net.Conn, reason: listener.EndReason) {
  goodbye: Goodbye = match reason {
    :too_long => :bad
    :full => :busy
    :idle => :idle
    :draining => :stopping
    :stopped(_) | :closed | :aborted => return
  }

  _ = Net.write(socket, goodbye.line)
}
