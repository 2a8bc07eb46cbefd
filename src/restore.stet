// Builds a cart from saved claims, which may come from a cart of another size or reach.
part of cart

// `slots` may be longer or shorter than the cart that it's restored to. `waiting` is oldest first.
pub data Snapshot { slots: List<Claim?> = [], waiting: List<Claim> = [] }
  where slots.size <= max_slots

pub type RestoreError =
  | misfit(Part)    // Its station or its slot is off the cart, or the slot is out of reach.
  | conflict(Part)  // It's claimed twice, or its station's line is too long. No cart saves that.

// Parts stay in their slots, and then the waiting claims that can be served are. The notices tell
// of those.
pub fn Cart.restore(layout: Layout, saved: Snapshot) -> (Cart, List<Notice>) {
  var rack = restore_rack(layout, saved.slots)
  check_waiting(rack, saved.waiting)

  var waiting = copy saved.waiting
  notices = serve_waiting(edit rack, edit waiting)
  (Cart { rack, waiting }, notices)
}

fn restore_rack(layout: Layout, slots: [Claim?]) -> Rack {
  require slots.size <= max_slots

  var rack = Rack(layout)
  for slot, content in slots {
    held = content else continue
    if not (layout.has(held.station) and layout.has(slot) and layout.reaches(held.station, slot)) {
      fail RestoreError.misfit(held.part)
    }

    if rack.slot_of(held.part) is not none { fail RestoreError.conflict(held.part) }
    rack.put_back(held, slot)
  }

  rack
}

fn check_waiting(rack: Rack, waiting: [Claim]) {
  var parts = Set<Part>(), line_lengths = [0; max_slots]
  for waiter in waiting {
    if not rack.layout.has(waiter.station) { fail RestoreError.misfit(waiter.part) }

    is_claimed = parts.has(waiter.part) or rack.slot_of(waiter.part) is not none
    if is_claimed or line_lengths[waiter.station] >= max_waiting_per_station {
      fail RestoreError.conflict(waiter.part)
    }

    parts.add(waiter.part)
    line_lengths[waiter.station] += 1
  }
}
