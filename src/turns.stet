// Who goes first among the waiting claims, for the claims in cart.stet and restore.stet.
part of cart

spec fn Picture.can_bump_for(self, layout: Layout, station: Position) -> Bool {
  any slot in 0..min(@slots.size, layout.slot_count) {
    @slots[slot] is some(held)
      and layout.reaches(station, slot)
      and @has_room_for(layout, held.station)
  }
}

// Whether this waiting claim is first in its station's queue, and could have a slot now.
spec fn Picture.can_serve(self, layout: Layout, at: Int) -> Bool {
  is_first_in_queue(@waiting, at)
    and (@has_room_for(layout, @waiting[at].station)
      or (@waiting[at].is_urgent and @can_bump_for(layout, @waiting[at].station)))
}

// Any other claim that could be served is normal while this one is urgent, or else it's of the same
// kind and newer.
spec fn Picture.is_turn_of(self, layout: Layout, served: Claim) -> Bool {
  any at in 0..@waiting.size {
    @waiting[at] == served and every other, rival in @waiting {
      if @can_serve(layout, other) {
        if rival.is_urgent == served.is_urgent { at <= other } else { served.is_urgent }
      }
    }
  }
}

// Each grant goes to the claim whose turn it was, before any move that made way for it.
spec fn Picture.serves_in_turn(self, layout: Layout, notices: [Notice]) -> Bool {
  every at, notice in notices {
    if notice is :granted(served, _) {
      began = if at > 0 and notices[at - 1] is :moved(_) { at - 1 } else { at }
      @replay(notices[..began]) is some(then) and then.is_turn_of(layout, served)
    }
  }
}

// The harm to rule out is an assembly line that stands still while a part that could have waited
// gets a slot. So a normal claim's slot was no use to any urgent claim that's first at its station:
// that station didn't reach it, and nor did the station of any part that it might have bumped.
spec fn Picture.spares_urgent_claims(self, layout: Layout, notices: [Notice]) -> Bool {
  every at, notice in notices {
    if notice is :granted(served, slot) and not served.is_urgent {
      @replay(notices[..at]) is some(then) and every i, waiter in then.waiting {
        if waiter.is_urgent and is_first_in_queue(then.waiting, i) {
          not then.could_use(layout, waiter.station, slot)
        }
      }
    }
  }
}

spec fn Picture.could_use(self, layout: Layout, station: Position, free: Position) -> Bool {
  layout.reaches(station, free) or any slot in 0..min(@slots.size, layout.slot_count) {
    @slots[slot] is some(held)
      and layout.reaches(station, slot)
      and layout.reaches(held.station, free)
  }
}

// The last two state no rule. They only help the proof of `serve_next`.
spec fn goes_before(waiting: [Claim], a: Int, b: Int) -> Bool {
  0 <= a < waiting.size
    and 0 <= b < waiting.size
    and if waiting[a].is_urgent == waiting[b].is_urgent { a < b } else { waiting[a].is_urgent }
}

spec fn has_way_in(rack: Rack, wanted: Claim) -> Bool {
  rack.has_room_for(wanted.station) or (wanted.is_urgent and rack.can_bump_for(wanted.station))
}
