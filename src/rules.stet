// The rules that cart.stet claims, and the terms that they use. None of this is built, and the
// cart's code calls none of it.
part of cart

// How many waiting claims README.md allows a station. It's apart from `max_waiting_per_station`, so
// that a slip in that fails a proof.
spec fn stated_limit() -> Int { 100 }

spec fn is_within_limit(waiting: [Claim]) -> Bool {
  every station: Position { queue_length(waiting, station) <= stated_limit() }
}

spec fn can_wait(rack: Rack, waiting: [Claim]) -> Bool {
  waiting.all_distinct(waiter => waiter.part) and every waiter in waiting {
    rack.layout.has(waiter.station) and not rack.holds(waiter.part)
  }
}

spec fn is_first_in_queue(waiting: [Claim], at: Int) -> Bool {
  0 <= at < waiting.size and every i in 0..at { waiting[i].station != waiting[at].station }
}

spec fn no_bump_is_due(rack: Rack, waiting: [Claim]) -> Bool {
  every at, waiter in waiting {
    if waiter.is_urgent and is_first_in_queue(waiting, at) { not rack.can_bump_for(waiter.station) }
  }
}

spec fn has_part(waiting: [Claim], part: Part) -> Bool {
  any waiter in waiting { waiter.part == part }
}

spec fn queue_length(waiting: [Claim], station: Position) -> Int {
  waiting.count(waiter => waiter.station == station)
}

spec fn Cart.has_claim_for(self, part: Part) -> Bool {
  @rack.holds(part) or has_part(@waiting, part)
}

spec fn Cart.is_claimed_by(self, station: Position, part: Part) -> Bool {
  @waiting.any(waiter => waiter.part == part and waiter.station == station)
    or @rack.slots.any(
      content => content is some(held) and held.part == part and held.station == station
    )
}

spec fn changes_nothing(before: Cart, outcome: Outcome, after: Cart) -> Bool {
  after == before and outcome.notices.is_empty() and outcome.changes.is_empty()
}

// The notices tell all that happened from `start` on. A part moved only to make way for an urgent
// claim, and each grant went to the claim whose turn it was.
spec fn is_served_fairly(start: Picture, notices: [Notice], after: Cart) -> Bool {
  start.replay(notices) == picture_of(after.rack, after.waiting)
    and start.explains_moves(after.rack.layout, notices)
    and start.serves_in_turn(after.rack.layout, notices)
}

// A station that repeats its claim is told how it stands. No station can take over another's.
spec fn repeat_is_told_how_it_stands(before: Cart, wanted: Claim, answer: Answer) -> Bool {
  (every waiter in before.waiting {
    if waiter.part == wanted.part {
      answer == if waiter.station == wanted.station { :wait } else { :refused(:taken) }
    }
  })
    and every slot, content in before.rack.slots {
      if content is some(held) and held.part == wanted.part {
        if held.station == wanted.station {
          answer is :slot(told) and told == slot
        } else {
          answer == :refused(:taken)
        }
      }
    }
}

// All that a repeat can do is to mark its station's waiting claim urgent, which may let some be
// served.
spec fn repeat_only_marks(before: Cart, wanted: Claim, outcome: Outcome, after: Cart) -> Bool {
  if before.rack.holds(wanted.part) or not wanted.is_urgent {
    return changes_nothing(before, outcome, after)
  }

  marked = before.waiting.map(waiter => {
    if waiter.part == wanted.part and waiter.station == wanted.station { wanted } else { waiter }
  })

  is_served_fairly(picture_of(before.rack, marked), outcome.notices, after)
}

// A new claim gets a slot if one in reach is free, or if it may bump and a part can move. If not,
// it waits, unless its station's queue is full.
spec fn new_claim_gets_its_due(before: Cart, wanted: Claim, answer: Answer) -> Bool {
  may_bump = wanted.is_urgent and every waiter in before.waiting {
    if waiter.station == wanted.station { not waiter.is_urgent }
  }

  if before.rack.has_room_for(wanted.station)
      or (may_bump and before.rack.can_bump_for(wanted.station)) {
    answer is :slot(_)
  } else if queue_length(before.waiting, wanted.station) < stated_limit() {
    answer == :wait
  } else {
    answer == :refused(:full)
  }
}

// A new claim goes where its answer says, and changes nothing else but by a bump.
spec fn new_claim_is_only_added(
  before: Cart,
  wanted: Claim,
  outcome: Outcome,
  after: Cart,
) -> Bool {
  match outcome.answer {
    :wait => after.waiting == before.waiting + [wanted]
      and after.rack == before.rack
      and outcome.notices.is_empty()
    :slot(slot) => picture_of(before.rack, before.waiting).replay(outcome.notices) is some(cleared)
      and cleared.is_free(slot)
      and after.rack.slots == cleared.slots.with_item_at(slot, wanted)
      and after.waiting == before.waiting
      and (outcome.notices.is_empty() or is_needed_bump(before, wanted, slot, outcome.notices))
    :released | :refused(_) => changes_nothing(before, outcome, after)
  }
}

// Just one part moved, to give up this slot, and no slot in the claim's reach was free.
spec fn is_needed_bump(before: Cart, wanted: Claim, slot: Position, notices: [Notice]) -> Bool {
  notices is [:moved(move)] and move.from == slot and not before.rack.has_room_for(wanted.station)
}

// A new claim passes one of its station's waiting claims only if it's urgent and that one isn't.
// Nor does it take a slot from any waiting claim that could have been served.
spec fn new_claim_may_go_first(before: Cart, wanted: Claim) -> Bool {
  every at, waiter in before.waiting {
    (if waiter.station == wanted.station { wanted.is_urgent and not waiter.is_urgent })
      and not picture_of(before.rack, before.waiting).can_serve(before.rack.layout, at)
  }
}
