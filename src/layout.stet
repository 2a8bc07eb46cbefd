// The shape of the cart. Its slots form a ring, numbered from 0, and stations use the same numbers.
must not panic

pub const max_slots = 256

pub type SlotCount = Int where 1 <= it <= max_slots
pub type Position = Int where 0 <= it < max_slots

pub data Layout { slot_count: SlotCount, reach: Size }

pub fn Layout.has(self, position: Position) -> Bool { position < @slot_count }

// The number of steps between two positions, by the shorter way round.
pub fn Layout.distance(self, a: Position, b: Position) -> Int {
  gap = (a - b).abs()
  min(gap, @slot_count - gap)
}

pub fn Layout.reaches(self, station: Position, slot: Position) -> Bool {
  // The slot is at most `reach` steps ahead of the station, or behind it, going round the cart.
  claim if @has(station) and @has(slot) {
    result
      == ((slot - station).floor_mod(@slot_count) <= @reach
        or (station - slot).floor_mod(@slot_count) <= @reach)
  }

  @distance(station, slot) <= @reach
}
