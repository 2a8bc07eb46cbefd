// What each station has yet to be sent. Answers and notices share an outbox, so a station reads
// them in the order that they were decided, and a slow reader doesn't hold up the cart's owner.
must not panic

import tasks { UnitId }
import ./layout { Position }
import ./protocol { Goodbye }

const max_unsent_size = 256 << 10

pub shared port Outboxes = OutboxTable { open, is_open_for, post, has_news, collect }

// A connection that's dismissed won't be sent anything more.
pub type Mail = lines(Text) | dismissed(Goodbye)

// `session` is the task of the station's latest connection, which may have ended. There's at most
// one outbox for each position, so none has to be removed.
type Outbox { session: UnitId, unsent: Text = "", has_overflowed: Bool = false }

pub type OutboxTable { by_station: Map<Position, Outbox> = Map() }

pub fn new() -> OutboxTable { OutboxTable {} }

const news_arrived = tasks.Notify.new()

// Is woken whenever `has_news` may have become true for one of the station's sessions.
pub fn news_for(station: Position) -> tasks.Notify { news_arrived.derive(station) }

// Gives the station an empty outbox, and dismisses its earlier session.
fn OutboxTable.open(edit self, station: Position, session: UnitId) {
  @by_station[station] = Outbox { session }
  news_for(station).wake_all()
}

fn OutboxTable.is_open_for(self, station: Position, session: UnitId) -> Bool {
  @by_station.get(station) is some(outbox)
    and outbox.session == session
    and not outbox.has_overflowed
}

fn OutboxTable.post(edit self, station: Position, lines: Str) {
  edit outbox = @by_station.get(station) else return
  if outbox.unsent.size + lines.size > max_unsent_size { outbox.has_overflowed = true }
  if not outbox.has_overflowed { outbox.unsent.add(lines) }
  news_for(station).wake_all()
}

fn OutboxTable.has_news(self, station: Position, session: UnitId) -> Bool {
  not @is_open_for(station, session) or @by_station.get(station)?.unsent != ""
}

fn OutboxTable.collect(edit self, station: Position, session: UnitId) -> Mail {
  if edit @by_station.get(station) is some(outbox) and outbox.session == session {
    if outbox.has_overflowed { return :dismissed(:behind) }
    return :lines(replace(edit outbox.unsent, ""))
  }

  :dismissed(:replaced)
}
