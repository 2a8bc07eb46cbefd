// Serves a station's connection. It passes each line to the cart's owner, and sends what arrives in
// the station's outbox.
import tasks
import server/listener
import ./layout { Position }
import ./outbox { Outboxes }
import ./owner { Request }
import ./protocol { Goodbye, max_line_size }
import ./round_trips { ask_owner, wait_until_saved }

pub fn serve(edit connection: listener.Connection, station: Position) {
  // Whatever is taken from the outbox is sent only after a wait for the disk that began later.
  claim before listener.Connection.send(_, _) {
    wait_until_saved.calls.size == Outboxes.collect.calls.size and wait_until_saved never failed
  }

  claim before wait_until_saved(_) {
    wait_until_saved.calls.size + 1 == Outboxes.collect.calls.size
  }

  session = tasks.current_unit()
  _ = ask_owner(:from_station(Request { station, session, action: :join }))

  // A station may have nothing to say for a whole shift. TCP keepalive drops a dead one.
  connection.idle_timeout = forever
  loop {
    mail = Outboxes.collect(station, session)
    wait_until_saved(edit connection)
    match mail {
      :lines(lines) => connection.send(lines)
      :dismissed(why) => return connection.send(why.line)
    }

    connection.mark_idle()
    line = connection.read_line_or(
      max_line_size,
      outbox.news_for(station),
      () => Outboxes.has_news(station, session),
    ) else continue

    command = protocol.parse_command(line) else return connection.send(Goodbye.bad.line)
    _ = ask_owner(:from_station(Request { station, session, action: :command(command) }))
  }
}
