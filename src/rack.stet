// The cart's slots, and the rules for which one a part gets. The waiting is in cart.stet.
must not panic

import ./layout { Layout, Position }

const max_part_size = 64

// Other clients' lines can't be forged with a name, since it has no space or control character.
pub type Part = Text where 1 <= it.size <= max_part_size and it.bytes.all(byte => byte is '!'..='~')

pub data Claim { part: Part, station: Position }

pub type Rack { pub readonly layout: Layout, pub readonly slots: List<Claim?> }
  where slots.size == layout.slot_count

pub fn Rack.new(layout: Layout) -> Rack {
  Rack { layout, slots: List.filled_by(layout.slot_count, _ => none) }
}

pub fn Rack.slot_of(self, part: Part) -> Position? {
  @slots.find_where(slot => slot is some(held) and held.part == part)
}

fn Rack.free_slots(self) -> List<Position> {
  var free = List<Position>()
  for slot, held in @slots {
    if held is none { free.push(slot) }
  }

  free
}

// The one of `slots` that's nearest to the station, or the first on a tie, if it's within reach.
fn nearest_in_reach(layout: Layout, station: Position, slots: [Position]) -> Position? {
  nearest = try slots.min_by(slot => layout.distance(station, slot))
  if layout.reaches(station, nearest) { nearest } else { none }
}

// Gives the part a slot, if there's one for it.
pub fn Rack.place(edit self, wanted: Claim) -> Position? {
  slot = try nearest_in_reach(@layout, wanted.station, @free_slots())
  @slots[slot] = wanted
  slot
}

pub fn Rack.clear(edit self, slot: Position) {
  require slot < @slots.size

  @slots[slot] = none
}
