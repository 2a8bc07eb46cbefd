// The cart's slots, and the rules for which one a part gets. The waiting is in cart.stet.
must not panic

import ./layout { Layout, Position }

const max_part_size = 64

// Other clients' lines can't be forged with a name, since it has no space or control character.
pub type Part = Text where 1 <= it.size <= max_part_size and it.bytes.all(byte => byte is '!'..='~')

pub data Claim { part: Part, station: Position, is_urgent: Bool = false }

// `held` was in the slot `from`, and is now in `to`.
pub data Move { held: Claim, from: Position, to: Position }
pub data Placement { slot: Position, bump: Move? = none }

pub type Rack { pub readonly layout: Layout, pub readonly slots: List<Claim?> }
  where slots.size == layout.slot_count

pub fn Rack.new(layout: Layout) -> Rack {
  Rack { layout, slots: List.filled_by(layout.slot_count, _ => none) }
}

pub fn Rack.slot_of(self, part: Part) -> Position? {
  @slots.find_where(slot => slot is some(held) and held.part == part)
}

fn Rack.free_slots(self) -> List<Position> {
  var free = List<Position>()
  for slot, held in @slots {
    if held is none { free.push(slot) }
  }

  free
}

// The one of `slots` that's nearest to the station, or the first on a tie, if it's within reach.
fn nearest_in_reach(layout: Layout, station: Position, slots: [Position]) -> Position? {
  nearest = try slots.min_by(slot => layout.distance(station, slot))
  if layout.reaches(station, nearest) { nearest } else { none }
}

// Of the parts in the station's reach that have a free slot to go to, picks the nearest.
fn Rack.find_bump(self, station: Position, free: [Position]) -> Move? {
  var moves = List<Move>()
  for from, content in @slots {
    if content is some(held)
        and @layout.reaches(station, from)
        and nearest_in_reach(@layout, held.station, free) is some(to) {
      moves.push(Move { held, from, to })
    }
  }

  moves.min_by(move => @layout.distance(station, move.from))
}

// Gives the part a free slot. If there's none in reach, an urgent claim tries to bump.
pub fn Rack.place(edit self, wanted: Claim) -> Placement? {
  free = @free_slots()
  if nearest_in_reach(@layout, wanted.station, free) is some(slot) {
    @slots[slot] = wanted
    return Placement { slot }
  }

  if not wanted.is_urgent { return none }
  move = try @find_bump(wanted.station, free)
  @slots[move.to] = move.held
  @slots[move.from] = wanted
  Placement { slot: move.from, bump: move }
}

pub fn Rack.clear(edit self, slot: Position) {
  require slot < @slots.size

  @slots[slot] = none
}
