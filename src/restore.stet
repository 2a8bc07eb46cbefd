// Builds a cart from saved claims, which may come from a cart of another size or reach.
part of cart

// `slots` may be longer or shorter than the cart that it's restored to. `waiting` is oldest first.
pub data Snapshot { slots: List<Claim?> = [], waiting: List<Claim> = [] }
  where slots.size <= max_slots

pub type RestoreError =
  | misfit(Part)    // Its station or its slot is off the cart, or the slot is out of reach.
  | conflict(Part)  // It's claimed twice, or its station's queue is too long. No cart saves that.

spec fn fits_slot(layout: Layout, held: Claim, slot: Position) -> Bool {
  held.station < layout.slot_count
    and slot < layout.slot_count
    and layout.reaches(held.station, slot)
}

spec fn has_held_misfit(layout: Layout, slots: [Claim?], part: Part) -> Bool {
  any slot in 0..min(slots.size, max_slots) {
    slots[slot] is some(held) and held.part == part and not fits_slot(layout, held, slot)
  }
}

spec fn has_waiting_misfit(layout: Layout, waiting: [Claim], part: Part) -> Bool {
  any waiter in waiting { waiter.part == part and waiter.station >= layout.slot_count }
}

spec fn has_distinct_parts(slots: [Claim?]) -> Bool {
  every i in 0..slots.size {
    every j in 0..slots.size {
      if slots[i] is some(a) and slots[j] is some(b) and a.part == b.part { i == j }
    }
  }
}

// No part is claimed twice, and no station's queue is too long. That's so of every cart.
spec fn is_consistent(slots: [Claim?], waiting: [Claim]) -> Bool {
  has_distinct_parts(slots)
    and waiting.all_distinct(waiter => waiter.part)
    and (every content in slots {
      if content is some(held) { not has_part(waiting, held.part) }
    })
    and is_within_limit(waiting)
}

// Both have the same parts in the same slots, though one may have more empty slots at its end.
spec fn holds_the_same(a: [Claim?], b: [Claim?]) -> Bool {
  every slot in 0..max(a.size, b.size) {
    (if slot < a.size { a[slot] } else { none }) == (if slot < b.size { b[slot] } else { none })
  }
}

spec fn resized(slots: [Claim?], size: Int) -> [Claim?] {
  range_list(0, size).map(slot => if slot < slots.size { slots[slot] } else { none })
}

// Parts stay in their slots, and then the waiting claims that can be served are. The notices tell
// of those.
pub fn Cart.restore(layout: Layout, saved: Snapshot) -> (Cart, List<Notice>) {
  claim terminates

  // It refuses only for a reason that's true.
  claim if fails :misfit(part) {
    has_held_misfit(layout, saved.slots, part) or has_waiting_misfit(layout, saved.waiting, part)
  }

  claim if fails :conflict(_) { not is_consistent(saved.slots, saved.waiting) }

  // No part is cut off the end of a shorter cart. The new cart has just the saved claims, but for
  // what the notices tell, and a part moves only to make way for an urgent claim.
  spec start = Picture { slots: resized(saved.slots, layout.slot_count), waiting: saved.waiting }
  claim if succeeds {
    (restored, told) = result
    restored.rack.layout == layout
      and holds_the_same(start.slots, saved.slots)
      and is_served_fairly(start, told, restored)
  }

  var rack = restore_rack(layout, saved.slots)
  check_waiting(rack, saved.waiting)

  var waiting = copy saved.waiting
  notices = serve_waiting(edit rack, edit waiting)
  (Cart { rack, waiting }, notices)
}

fn restore_rack(layout: Layout, slots: [Claim?]) -> Rack {
  require slots.size <= max_slots
  claim if succeeds {
    result.layout == layout and holds_the_same(result.slots, slots)
  }

  claim if fails :misfit(part) { has_held_misfit(layout, slots, part) }
  claim if fails :conflict(_) { not has_distinct_parts(slots) }

  var rack = Rack(layout)
  for slot, content in slots {
    invariant rack.layout == layout and holds_the_same(rack.slots, slots[..slot])

    held = content else continue
    if not (layout.has(held.station) and layout.has(slot) and layout.reaches(held.station, slot)) {
      fail RestoreError.misfit(held.part)
    }

    if rack.slot_of(held.part) is not none { fail RestoreError.conflict(held.part) }
    rack.put_back(held, slot)
  }

  rack
}

fn check_waiting(rack: Rack, waiting: [Claim]) {
  claim succeeds == (can_wait(rack, waiting) and is_within_limit(waiting))
  claim if fails :misfit(part) { has_waiting_misfit(rack.layout, waiting, part) }
  claim if fails :conflict(_) { not is_consistent(rack.slots, waiting) }

  var parts = Set<Part>(), queue_lengths = [0; max_slots]
  for at, waiter in waiting {
    invariant every part: Part { parts.has(part) == has_part(waiting[..at], part) }
    invariant every station: Position {
      queue_lengths[station] == queue_length(waiting[..at], station)
        and queue_lengths[station] <= stated_limit()
    }

    if not rack.layout.has(waiter.station) { fail RestoreError.misfit(waiter.part) }

    is_claimed = parts.has(waiter.part) or rack.slot_of(waiter.part) is not none
    if is_claimed or queue_lengths[waiter.station] >= max_waiting_per_station {
      fail RestoreError.conflict(waiter.part)
    }

    parts.add(waiter.part)
    queue_lengths[waiter.station] += 1
  }
}
