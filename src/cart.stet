// Decides each claim: a slot, a wait or a refusal.
must not panic

import ./layout { Layout, Position }
import ./rack { Claim, Part, Rack }

const max_waiting_per_station = 100

pub type Refusal =
  | taken  // Another station has claimed the part.
  | full   // The station has too many waiting claims.

pub type Answer = slot(Position) | wait | refused(Refusal)

// `waiting` has the claims of all stations, oldest first.
pub type Cart { pub readonly rack: Rack, pub readonly waiting: List<Claim> = [] }

pub fn Cart.new(layout: Layout) -> Cart { Cart { rack: Rack(layout) } }

// A station may repeat a claim, as when it missed the answer, and is told how the claim stands.
pub fn Cart.submit(edit self, wanted: Claim) -> Answer {
  if @rack.slot_of(wanted.part) is some(slot) {
    is_own = @rack.slots[slot]?.station == wanted.station
    return if is_own { :slot(slot) } else { :refused(:taken) }
  }

  if @waiting.first_where(waiter => waiter.part == wanted.part) is some(waiter) {
    return if waiter.station == wanted.station { :wait } else { :refused(:taken) }
  }

  if @rack.place(wanted) is some(slot) { return :slot(slot) }
  if @waiting.count(waiter => waiter.station == wanted.station) >= max_waiting_per_station {
    return :refused(:full)
  }

  @waiting.push(wanted)
  :wait
}

// The station's parts that hold a slot, by slot, and then those that wait, oldest first.
pub fn Cart.claims_of(self, station: Position) -> List<(Part, Answer)> {
  var claims = List<(Part, Answer)>()
  for slot, content in @rack.slots {
    if content is some(held) and held.station == station { claims.push((held.part, :slot(slot))) }
  }

  for waiter in @waiting {
    if waiter.station == station { claims.push((waiter.part, :wait)) }
  }

  claims
}
