// Answers each claim with a slot, a wait or a refusal, and serves the waiting ones in turn.
must not panic

part changes, grants, replay, restore, turns

import ./layout { Layout, Position, max_slots }
import ./rack { Claim, Move, Part, Placement, Rack }

const max_waiting_per_station = 100

pub type Refusal =
  | taken    // Another station has claimed the part.
  | full     // The station has too many waiting claims.
  | unknown  // Nobody has claimed the part.

pub type Answer = slot(Position) | wait | released | refused(Refusal)

// What a station is told without asking.
pub type Notice = granted(to: Claim, slot: Position) | moved(Move)

// What a command led to. `answer` is for the station that asked, and `changes` are to be saved.
pub data Outcome { answer: Answer, notices: List<Notice> = [], changes: List<Change> = [] }

// `waiting` has the claims of all stations, oldest first.
pub type Cart { pub readonly rack: Rack, pub readonly waiting: List<Claim> = [] }
  // A part has only one claim, so serving a waiting one can't give it a second slot.
  claim can_wait(@rack, @waiting)
  // Nobody waits while a slot within their reach is free.
  claim every waiter in @waiting { not @rack.has_room_for(waiter.station) }
  // Nor does an urgent claim that's first in its station's queue, while it could bump.
  claim no_bump_is_due(@rack, @waiting)
  // No station has more claims waiting than it may.
  claim is_within_limit(@waiting)
  // Reach is judged by the layout that the cart began with.
  claim every method { @rack.layout == old @rack.layout }

// How many waiting claims README.md allows a station. It's apart from `max_waiting_per_station`, so
// that a slip in that fails a proof.
spec fn stated_limit() -> Int { 100 }

spec fn is_within_limit(waiting: [Claim]) -> Bool {
  every station: Position { queue_length(waiting, station) <= stated_limit() }
}

spec fn can_wait(rack: Rack, waiting: [Claim]) -> Bool {
  waiting.all_distinct(waiter => waiter.part) and every waiter in waiting {
    rack.layout.has(waiter.station) and not rack.holds(waiter.part)
  }
}

spec fn is_first_in_queue(waiting: [Claim], at: Int) -> Bool {
  0 <= at < waiting.size and every i in 0..at { waiting[i].station != waiting[at].station }
}

spec fn no_bump_is_due(rack: Rack, waiting: [Claim]) -> Bool {
  every at, waiter in waiting {
    if waiter.is_urgent and is_first_in_queue(waiting, at) { not rack.can_bump_for(waiter.station) }
  }
}

spec fn has_part(waiting: [Claim], part: Part) -> Bool {
  any waiter in waiting { waiter.part == part }
}

spec fn queue_length(waiting: [Claim], station: Position) -> Int {
  waiting.count(waiter => waiter.station == station)
}

// The waiting claims once `wanted` has marked its own station's claim for that part, if it's
// urgent.
spec fn marked_by(waiting: [Claim], wanted: Claim) -> [Claim] {
  waiting.map(waiter => {
    is_repeated = waiter.part == wanted.part and waiter.station == wanted.station
    if is_repeated and wanted.is_urgent { wanted } else { waiter }
  })
}

pub fn Cart.new(layout: Layout) -> Cart {
  claim result.rack.layout == layout and result.waiting.is_empty()
  claim every content in result.rack.slots { content is none }

  Cart { rack: Rack(layout) }
}

// A station may repeat a claim, as when it missed the answer, and is told how the claim stands.
// Repeating a waiting claim as urgent marks it so, and it keeps its turn.
pub fn Cart.submit(edit self, wanted: Claim) -> Outcome {
  require @rack.layout.has(wanted.station)
  claim terminates
  claim leads_to(old self, result.changes, self)
  spec marked = marked_by(old @waiting, wanted)
  claim if not wanted.is_urgent { result.notices.is_empty() }
  claim if result.answer is :refused(_) or (old @rack).holds(wanted.part) {
    self == old self and result.notices.is_empty() and result.changes.is_empty()
  }

  claim if (old @rack).holds(wanted.part)
      or (has_part(old @waiting, wanted.part) and not wanted.is_urgent) {
    self == old self and result.changes.is_empty()
  }

  // When a waiting claim is repeated, the notices tell all that happens besides its marking.
  spec start = picture_of(old @rack, marked)
  claim if has_part(old @waiting, wanted.part) {
    start.replay(result.notices) == picture_of(@rack, @waiting)
      and start.explains_moves(@rack.layout, result.notices)
      and start.serves_in_turn(@rack.layout, result.notices)
  }

  // A station that repeats its claim is told how it stands. No station can take over another's.
  claim every waiter in old @waiting {
    if waiter.part == wanted.part {
      result.answer == if waiter.station == wanted.station { :wait } else { :refused(:taken) }
    }
  }

  claim every slot, content in old @rack.slots {
    if content is some(held) and held.part == wanted.part {
      if held.station == wanted.station {
        result.answer is :slot(told) and told == slot
      } else {
        result.answer == :refused(:taken)
      }
    }
  }

  // A new claim gets a slot if one in reach is free, or if it may bump and a part can move. If not,
  // it waits, unless its station's queue is full.
  spec is_new = not (old @rack).holds(wanted.part) and not has_part(old @waiting, wanted.part)
  spec may_bump = wanted.is_urgent and every waiter in old @waiting {
    if waiter.station == wanted.station { not waiter.is_urgent }
  }

  claim if is_new {
    if (old @rack).has_room_for(wanted.station)
        or (may_bump and (old @rack).can_bump_for(wanted.station)) {
      result.answer is :slot(_)
    } else if queue_length(old @waiting, wanted.station) < stated_limit() {
      result.answer == :wait
    } else {
      result.answer == :refused(:full)
    }
  }

  // If it waits, it's last in the queue.
  claim if is_new and result.answer is :wait {
    @waiting == old @waiting + [wanted] and @rack == old @rack and result.notices.is_empty()
  }

  // If it gets a slot, its answer and notices tell all that has changed.
  claim if is_new and result.answer is :slot(slot) {
    picture_of(old @rack, old @waiting).replay(result.notices) is some(cleared)
      and cleared.is_free(slot)
      and @rack.slots == cleared.slots.with_item_at(slot, wanted)
      and @waiting == old @waiting
  }

  // It moves one part at most, to take that part's slot, and only if none in its reach is free.
  claim if is_new and not result.notices.is_empty() {
    result.notices is [:moved(move)]
      and result.answer == :slot(move.from)
      and not (old @rack).has_room_for(wanted.station)
  }

  // It passes one of its station's waiting claims only if it's urgent and that one isn't.
  claim if is_new and result.answer is :slot(_) {
    every waiter in old @waiting {
      if waiter.station == wanted.station { wanted.is_urgent and not waiter.is_urgent }
    }
  }

  // Nor does it take a slot from a waiting claim that could have been served.
  claim if is_new and result.answer is :slot(_) {
    every at in 0..(old @waiting).size {
      not picture_of(old @rack, old @waiting).can_serve(@rack.layout, at)
    }
  }

  if @rack.slot_of(wanted.part) is some(slot) {
    if @rack.slots[slot]?.station != wanted.station { return refusal(:taken) }
    return Outcome { answer: :slot(slot) }
  }

  if @waiting.find_where(waiter => waiter.part == wanted.part) is some(at) {
    if @waiting[at].station != wanted.station { return refusal(:taken) }
    if not wanted.is_urgent or @waiting[at].is_urgent { return Outcome { answer: :wait } }

    @waiting[at] = wanted
    notices = serve_waiting(edit @rack, edit @waiting)
    proof changes_follow(picture_of(old @rack, old @waiting), :queued(wanted), notices)
    return Outcome {
      answer: :wait,
      notices,
      changes: [:queued(wanted)] + changes_of_notices(notices),
    }
  }

  // A station with waiting claims has no free slot in reach, so a new claim can pass them only by a
  // bump. It may pass the normal ones, which couldn't have used that bump.
  is_behind_urgent = @waiting.any(waiter => waiter.station == wanted.station and waiter.is_urgent)
  if not is_behind_urgent and @rack.place(wanted) is some(placement) {
    notices = bump_notices(placement)
    changes = changes_of_notices(notices) + [:placed(wanted, placement.slot)]
    return Outcome { answer: :slot(placement.slot), notices, changes }
  }

  if @waiting.count(waiter => waiter.station == wanted.station) >= max_waiting_per_station {
    return refusal(:full)
  }

  @waiting.push(wanted)
  Outcome { answer: :wait, changes: [:queued(wanted)] }
}

fn refusal(why: Refusal) -> Outcome { Outcome { answer: :refused(why) } }

// Frees the part's slot, or withdraws its claim if that's still waiting.
pub fn Cart.release(edit self, station: Position, part: Part) -> Outcome {
  claim terminates
  claim leads_to(old self, result.changes, self)

  // Only the station that claimed a part can release it.
  spec is_own = (old @waiting).any(waiter => waiter.part == part and waiter.station == station)
    or (old @rack.slots).any(
      content => content is some(held) and held.part == part and held.station == station
    )
  spec is_claimed = (old @rack).holds(part) or has_part(old @waiting, part)
  claim if is_own {
    result.answer is :released
  } else {
    result.answer == :refused(if is_claimed { :taken } else { :unknown })
      and self == old self
      and result.notices.is_empty()
      and result.changes.is_empty()
  }

  // A released part has left both the slots and the queue.
  claim if result.answer is :released { not @rack.holds(part) and not has_part(@waiting, part) }

  // The notices tell all that happens once it has left.
  spec vacated = picture_of(old @rack, old @waiting).without(part)
  claim if result.answer is :released {
    vacated.replay(result.notices) == picture_of(@rack, @waiting)
      and vacated.explains_moves(@rack.layout, result.notices)
      and vacated.serves_in_turn(@rack.layout, result.notices)
  }

  if @rack.slot_of(part) is some(slot) {
    if @rack.slots[slot]?.station != station { return refusal(:taken) }
    @rack.clear(slot)
  } else {
    at = @waiting.find_where(waiter => waiter.part == part) else return refusal(:unknown)
    if @waiting[at].station != station { return refusal(:taken) }
    _ = @waiting.remove(at)
    proof filter_drops_one(old @waiting, at)
  }

  prove vacated.slots == @rack.slots
  prove vacated.waiting == @waiting
  notices = serve_waiting(edit @rack, edit @waiting)
  proof replay_does_no_harm(vacated, notices)
  proof changes_follow(picture_of(old @rack, old @waiting), :released(part), notices)
  Outcome { answer: :released, notices, changes: [:released(part)] + changes_of_notices(notices) }
}

// The station's parts that hold a slot, by slot, and then those that wait, oldest first.
pub fn Cart.claims_of(self, station: Position) -> List<(Part, Answer)> {
  // It has all of the station's claims and no others, each as it stands.
  claim every part: Part {
    result.has((part, :wait))
      == @waiting.any(waiter => waiter.part == part and waiter.station == station)
  }

  claim every part: Part {
    every slot: Position {
      result.has((part, :slot(slot)))
        == (slot < @rack.slots.size
          and @rack.slots[slot] is some(held)
          and held.part == part
          and held.station == station)
    }
  }

  claim result.size
    == @rack.slots.count(content => content?.station == station) + queue_length(@waiting, station)

  var claims = List<(Part, Answer)>()
  for slot, content in @rack.slots {
    if content is some(held) and held.station == station { claims.push((held.part, :slot(slot))) }
  }

  for waiter in @waiting {
    if waiter.station == station { claims.push((waiter.part, :wait)) }
  }

  claims
}
