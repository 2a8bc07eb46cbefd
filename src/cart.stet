// Answers each claim with a slot, a wait or a refusal, and serves the waiting ones in turn.
must not panic

import ./layout { Layout, Position }
import ./rack { Claim, Part, Rack }

const max_waiting_per_station = 100

pub type Refusal =
  | taken    // Another station has claimed the part.
  | full     // The station has too many waiting claims.
  | unknown  // Nobody has claimed the part.

pub type Answer = slot(Position) | wait | released | refused(Refusal)

// What a station is told without asking.
pub type Notice = granted(to: Claim, slot: Position)

pub data Outcome { answer: Answer, notices: List<Notice> = [] }

// `waiting` has the claims of all stations, oldest first.
pub type Cart { pub readonly rack: Rack, pub readonly waiting: List<Claim> = [] }

pub fn Cart.new(layout: Layout) -> Cart { Cart { rack: Rack(layout) } }

// A station may repeat a claim, as when it missed the answer, and is told how the claim stands.
pub fn Cart.submit(edit self, wanted: Claim) -> Answer {
  if @rack.slot_of(wanted.part) is some(slot) {
    is_own = @rack.slots[slot]?.station == wanted.station
    return if is_own { :slot(slot) } else { :refused(:taken) }
  }

  if @waiting.first_where(waiter => waiter.part == wanted.part) is some(waiter) {
    return if waiter.station == wanted.station { :wait } else { :refused(:taken) }
  }

  if @rack.place(wanted) is some(slot) { return :slot(slot) }
  if @waiting.count(waiter => waiter.station == wanted.station) >= max_waiting_per_station {
    return :refused(:full)
  }

  @waiting.push(wanted)
  :wait
}

// Frees the part's slot, or withdraws its claim if that's still waiting.
pub fn Cart.release(edit self, station: Position, part: Part) -> Outcome {
  if @rack.slot_of(part) is some(slot) {
    if @rack.slots[slot]?.station != station { return Outcome { answer: :refused(:taken) } }
    @rack.clear(slot)
  } else {
    at = @waiting.find_where(waiter => waiter.part == part)
      else return Outcome { answer: :refused(:unknown) }
    if @waiting[at].station != station { return Outcome { answer: :refused(:taken) } }
    _ = @waiting.remove(at)
  }

  Outcome { answer: :released, notices: serve_waiting(edit @rack, edit @waiting) }
}

// Serves waiting claims until none that's left can be served.
fn serve_waiting(edit rack: Rack, edit waiting: List<Claim>) -> List<Notice> {
  var notices = List<Notice>()
  while serve_oldest(edit rack, edit waiting) is some(notice) { notices.push(notice) }

  notices
}

// Serves the oldest claim that can have a slot, among those that are first at their station.
fn serve_oldest(edit rack: Rack, edit waiting: List<Claim>) -> Notice? {
  var has_had_turn = [false; layout.max_slots]
  for at in 0..waiting.size {
    station = waiting[at].station
    if has_had_turn[station] { continue }
    if rack.place(waiting[at]) is some(slot) { return :granted(waiting.remove(at), slot) }
    has_had_turn[station] = true
  }

  none
}

// The station's parts that hold a slot, by slot, and then those that wait, oldest first.
pub fn Cart.claims_of(self, station: Position) -> List<(Part, Answer)> {
  var claims = List<(Part, Answer)>()
  for slot, content in @rack.slots {
    if content is some(held) and held.station == station { claims.push((held.part, :slot(slot))) }
  }

  for waiter in @waiting {
    if waiter.station == station { claims.push((waiter.part, :wait)) }
  }

  claims
}
