// What the notices mean, for the claims in cart.stet. Someone who knew the cart before a command,
// and acts out its notices in order, knows the cart after it.
part of cart

spec data Picture { slots: List<Claim?>, waiting: List<Claim> }

spec fn picture_of(rack: Rack, waiting: [Claim]) -> Picture {
  Picture { slots: rack.slots, waiting }
}

spec fn Picture.is_free(self, slot: Position) -> Bool {
  slot < @slots.size and @slots[slot] is none
}

// The picture after what a notice tells of, or none if that couldn't have happened.
spec fn Picture.after(self, notice: Notice) -> Picture? {
  match notice {
    // The part was in the first slot, and the second was free.
    :moved(Move { held, from, to }) => {
      if not (from < @slots.size and @slots[from] == held and @is_free(to)) { return none }
      Picture { slots: @slots.with_item_at(to, held).with_item_at(from, none), waiting: @waiting }
    }
    // This very claim was first in its station's queue, and the slot was free.
    :granted(served, slot) => {
      at = try @waiting.find_where(waiter => waiter.station == served.station)
      if not (@waiting[at] == served and @is_free(slot)) { return none }
      Picture { slots: @slots.with_item_at(slot, served), waiting: @waiting.without(at) }
    }
  }
}

spec fn Picture.replay(self, notices: [Notice]) -> Picture? {
  last = notices.last() else return self
  (try @replay(notices[..notices.size - 1])).after(last)
}

// Each move is followed at once by a grant of the slot that it emptied. That goes to an urgent
// claim, which had no free slot in reach just before the move.
spec fn Picture.explains_moves(self, layout: Layout, notices: [Notice]) -> Bool {
  every at, notice in notices {
    if notice is :moved(move) {
      at + 1 < notices.size
        and notices[at + 1] is :granted(served, slot)
        and slot == move.from
        and served.is_urgent
        and @replay(notices[..at]) is some(then)
        and not then.has_room_for(layout, served.station)
    }
  }
}

spec fn Picture.has_room_for(self, layout: Layout, station: Position) -> Bool {
  any slot in 0..layout.slot_count { @is_free(slot) and layout.reaches(station, slot) }
}

// The picture with the part taken out of its slot or out of the queue, and nothing else changed.
spec fn Picture.without(self, part: Part) -> Picture {
  Picture {
    slots: @slots.map(content => if content?.part == part { none } else { content }),
    waiting: @waiting.filter(waiter => waiter.part != part),
  }
}

// A slip in `after` could let the claims that use `replay` allow some harm. So this says, without
// it, what no series of notices can do to a station.
pub proof fn replay_does_no_harm(start: Picture, notices: [Notice]) {
  require start.waiting.all_distinct(waiter => waiter.part)
  claim if start.replay(notices) is some(end) {
    keeps_parts(start, notices, end)
      and keeps_claims(start, notices, end)
      and keeps_order(start.waiting, end.waiting)
      and invents_nothing(start, end)
  }

  if not notices.is_empty() { replay_does_no_harm(start, notices[..notices.size - 1]) }
}

// Every part that had a slot still has it, or else there's a notice that it was moved from there
// and it has another.
spec fn keeps_parts(before: Picture, notices: [Notice], after: Picture) -> Bool {
  after.slots.size == before.slots.size and every slot, content in before.slots {
    if content is some(held) {
      after.slots[slot] == content
        or (after.slots.has(content) and any notice in notices {
          notice is :moved(move) and move.held == held and move.from == slot
        })
    }
  }
}

// Every claim that was waiting still is, or else it has a slot and a notice says so. Either way, it
// has the same station and urgency.
spec fn keeps_claims(before: Picture, notices: [Notice], after: Picture) -> Bool {
  every waiter in before.waiting {
    after.waiting.has(waiter)
      or (after.slots.has(waiter)
        and any notice in notices { notice is :granted(to, _) and to == waiter })
  }
}

// Every part that has a slot had one or was waiting, and every claim that waits did so before,
// once.
spec fn invents_nothing(before: Picture, after: Picture) -> Bool {
  after.waiting.all_distinct(waiter => waiter.part)
    and (every waiter in after.waiting { before.waiting.has(waiter) })
    and every content in after.slots {
      if content is some(held) { before.slots.has(content) or before.waiting.has(held) }
    }
}

// If a claim is still waiting, its station's later claims are still waiting behind it.
spec fn keeps_order(before: [Claim], after: [Claim]) -> Bool {
  every i in 0..before.size {
    every j in i + 1..before.size {
      if before[i].station == before[j].station {
        every at in 0..after.size {
          if after[at].part == before[i].part {
            any later in at + 1..after.size { after[later].part == before[j].part }
          }
        }
      }
    }
  }
}

proof fn filter_drops_one(waiting: [Claim], at: Int) {
  require 0 <= at < waiting.size and waiting.all_distinct(waiter => waiter.part)
  claim waiting.filter(waiter => waiter.part != waiting[at].part) == waiting.without(at)
}
