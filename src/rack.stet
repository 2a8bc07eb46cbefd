// The cart's slots, and the rules for which one a part gets. The waiting is in cart.stet.
must not panic

import ./layout { Layout, Position }

const max_part_size = 64

// Other clients' lines can't be forged with a name, since it has no space or control character.
pub type Part = Text where 1 <= it.size <= max_part_size and it.bytes.all(byte => byte is '!'..='~')

pub data Claim { part: Part, station: Position, is_urgent: Bool = false }

// `held` was in the slot `from`, and is now in `to`.
pub data Move { held: Claim, from: Position, to: Position }
pub data Placement { slot: Position, bump: Move? = none }

pub type Rack { pub readonly layout: Layout, pub readonly slots: List<Claim?> }
  where slots.size == layout.slot_count
  // No part holds more than one slot. That no slot holds two parts is in the type of `slots`.
  claim every i in 0..@slots.size {
    every j in 0..@slots.size {
      if @slots[i] is some(a) and @slots[j] is some(b) and a.part == b.part { i == j }
    }
  }
  // A part is only ever in a slot that its station reaches.
  claim every slot, content in @slots {
    if content is some(held) {
      @layout.has(held.station) and @layout.reaches(held.station, slot)
    }
  }

pub spec fn Rack.holds(self, part: Part) -> Bool {
  any content in @slots { content is some(held) and held.part == part }
}

pub spec fn Rack.has_room_for(self, station: Position) -> Bool {
  any slot in 0..@slots.size { @slots[slot] is none and @layout.reaches(station, slot) }
}

pub spec fn Rack.can_bump_for(self, station: Position) -> Bool {
  any slot in 0..@slots.size {
    @slots[slot] is some(held) and @layout.reaches(station, slot) and @has_room_for(held.station)
  }
}

// Whether this rack is `before` with `wanted` placed in it, and nothing else changed. Only an
// urgent claim bumps, and then the bumped part goes to a slot that was free.
pub spec fn Rack.follows_from(self, before: Rack, wanted: Claim, placement: Placement) -> Bool {
  slot = placement.slot
  slot < before.slots.size
    and if placement.bump is some(move) {
      wanted.is_urgent
        and move.from == slot
        and before.slots[slot] == move.held
        and move.to < before.slots.size
        and before.slots[move.to] is none
        and @slots == before.slots.with_item_at(move.to, move.held).with_item_at(slot, wanted)
    } else {
      before.slots[slot] is none and @slots == before.slots.with_item_at(slot, wanted)
    }
}

pub fn Rack.new(layout: Layout) -> Rack {
  Rack { layout, slots: List.filled_by(layout.slot_count, _ => none) }
}

pub fn Rack.slot_of(self, part: Part) -> Position? {
  claim (result is not none) == @holds(part)
  claim if result is some(slot) { slot < @slots.size and @slots[slot]?.part == part }

  @slots.find_where(slot => slot is some(held) and held.part == part)
}

fn Rack.free_slots(self) -> List<Position> {
  claim every slot in result { slot < @slots.size and @slots[slot] is none }
  claim every slot in 0..@slots.size {
    if @slots[slot] is none { result.has(slot) }
  }

  var free = List<Position>()
  for slot, held in @slots {
    if held is none { free.push(slot) }
  }

  free
}

// The one of `slots` that's nearest to the station, or the first on a tie, if it's within reach.
fn nearest_in_reach(layout: Layout, station: Position, slots: [Position]) -> Position? {
  claim if result is some(slot) { slots.has(slot) and layout.reaches(station, slot) }
  claim if result is none {
    every slot in slots { not layout.reaches(station, slot) }
  }

  nearest = try slots.min_by(slot => layout.distance(station, slot))
  if layout.reaches(station, nearest) { nearest } else { none }
}

// Of the parts in the station's reach that have a free slot to go to, picks the nearest.
fn Rack.find_bump(self, station: Position, free: [Position]) -> Move? {
  claim if result is some(move) {
    move.from < @slots.size
      and @slots[move.from] == move.held
      and @layout.reaches(station, move.from)
      and free.has(move.to)
      and @layout.reaches(move.held.station, move.to)
  }

  claim if result is none {
    every from, content in @slots {
      if content is some(held) and @layout.reaches(station, from) {
        every to in free { not @layout.reaches(held.station, to) }
      }
    }
  }

  var moves = List<Move>()
  for from, content in @slots {
    if content is some(held)
        and @layout.reaches(station, from)
        and nearest_in_reach(@layout, held.station, free) is some(to) {
      moves.push(Move { held, from, to })
    }
  }

  moves.min_by(move => @layout.distance(station, move.from))
}

// Gives the part a free slot. If there's none in reach, an urgent claim tries to bump.
pub fn Rack.place(edit self, wanted: Claim) -> Placement? {
  proved require @layout.has(wanted.station) and not @holds(wanted.part)
  spec before = old self
  spec has_room = before.has_room_for(wanted.station)
  claim @layout == before.layout
  claim (result is not none)
    == (has_room or (wanted.is_urgent and before.can_bump_for(wanted.station)))
  claim if result is none { @slots == before.slots }
  claim if result is some(placement) {
    @follows_from(before, wanted, placement) and (placement.bump is none) == has_room
  }

  free = @free_slots()
  if nearest_in_reach(@layout, wanted.station, free) is some(slot) {
    @slots[slot] = wanted
    return Placement { slot }
  }

  if not wanted.is_urgent { return none }
  move = try @find_bump(wanted.station, free)
  @slots[move.to] = move.held
  @slots[move.from] = wanted
  Placement { slot: move.from, bump: move }
}

// Puts a part in the slot that it had before a restart.
pub fn Rack.put_back(edit self, held: Claim, slot: Position) {
  proved require slot < @slots.size and @slots[slot] is none and not @holds(held.part)
  proved require @layout.has(held.station) and @layout.reaches(held.station, slot)
  claim @layout == old @layout and @slots == (old @slots).with_item_at(slot, held)

  @slots[slot] = held
}

pub fn Rack.clear(edit self, slot: Position) {
  require slot < @slots.size
  claim @layout == old @layout and @slots == (old @slots).with_item_at(slot, none)

  @slots[slot] = none
}
