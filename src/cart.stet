// Answers each claim with a slot, a wait or a refusal, and serves the waiting ones in turn.
// Each `claim` here states a rule, whose terms are in rules.stet. A `proof` or a `prove` only helps
// the prover.
must not panic

part changes, grants, replay, restore, rules, turns

import ./layout { Layout, Position, max_slots }
import ./rack { Claim, Move, Part, Placement, Rack }

const max_waiting_per_station = 100

pub type Refusal =
  | taken    // Another station has claimed the part.
  | full     // The station has too many waiting claims.
  | unknown  // Nobody has claimed the part.

pub type Answer = slot(Position) | wait | released | refused(Refusal)

// What a station is told without asking.
pub type Notice = granted(to: Claim, slot: Position) | moved(Move)

// What a command led to. `answer` is for the station that asked, and `changes` are to be saved.
pub data Outcome { answer: Answer, notices: List<Notice> = [], changes: List<Change> = [] }

// `waiting` has the claims of all stations, oldest first.
pub type Cart { pub readonly rack: Rack, pub readonly waiting: List<Claim> = [] }
  // A part has only one claim, so serving a waiting one can't give it a second slot.
  claim can_wait(@rack, @waiting)
  // Nobody waits while a slot within their reach is free.
  claim every waiter in @waiting { not @rack.has_room_for(waiter.station) }
  // Nor does an urgent claim that's first in its station's queue, while it could bump.
  claim no_bump_is_due(@rack, @waiting)
  // No station has more claims waiting than it may.
  claim is_within_limit(@waiting)
  // Reach is judged by the layout that the cart began with.
  claim every method { @rack.layout == old @rack.layout }

pub fn Cart.new(layout: Layout) -> Cart {
  claim result.rack.layout == layout and result.waiting.is_empty()
  claim every content in result.rack.slots { content is none }

  Cart { rack: Rack(layout) }
}

// A station may repeat a claim, as when it missed the answer, and is told how the claim stands.
// Repeating a waiting claim as urgent marks it so, and it keeps its turn.
pub fn Cart.submit(edit self, wanted: Claim) -> Outcome {
  require @rack.layout.has(wanted.station)
  claim terminates
  claim leads_to(old self, result.changes, self)

  // A normal claim never moves anyone's part, and a refused one changes nothing.
  claim if not wanted.is_urgent { result.notices.is_empty() }
  claim if result.answer is :refused(_) { changes_nothing(old self, result, self) }

  // A claim for a part that's already claimed is a repeat, whichever station it comes from.
  spec is_repeat = (old self).has_claim_for(wanted.part)
  claim if is_repeat {
    repeat_is_told_how_it_stands(old self, wanted, result.answer)
  }

  claim if is_repeat { repeat_only_marks(old self, wanted, result, self) }

  claim if not is_repeat { new_claim_gets_its_due(old self, wanted, result.answer) }
  claim if not is_repeat { new_claim_is_only_added(old self, wanted, result, self) }
  claim if not is_repeat and result.answer is :slot(_) { new_claim_may_go_first(old self, wanted) }

  if @rack.slot_of(wanted.part) is some(slot) {
    if @rack.slots[slot]?.station != wanted.station { return refusal(:taken) }
    return Outcome { answer: :slot(slot) }
  }

  if @waiting.find_where(waiter => waiter.part == wanted.part) is some(at) {
    if @waiting[at].station != wanted.station { return refusal(:taken) }
    if not wanted.is_urgent or @waiting[at].is_urgent { return Outcome { answer: :wait } }

    @waiting[at] = wanted
    notices = serve_waiting(edit @rack, edit @waiting)
    proof changes_follow(picture_of(old @rack, old @waiting), :queued(wanted), notices)
    return Outcome {
      answer: :wait,
      notices,
      changes: [:queued(wanted)] + changes_of_notices(notices),
    }
  }

  // A station with waiting claims has no free slot in reach, so a new claim can pass them only by a
  // bump. It may pass the normal ones, which couldn't have used that bump. A normal claim never
  // bumps, so it needn't search for urgent ones.
  is_behind_urgent = wanted.is_urgent
    and @waiting.any(waiter => waiter.station == wanted.station and waiter.is_urgent)
  if not is_behind_urgent and @rack.place(wanted) is some(placement) {
    notices = bump_notices(placement)
    changes = changes_of_notices(notices) + [:placed(wanted, placement.slot)]
    return Outcome { answer: :slot(placement.slot), notices, changes }
  }

  if @waiting.count(waiter => waiter.station == wanted.station) >= max_waiting_per_station {
    return refusal(:full)
  }

  @waiting.push(wanted)
  Outcome { answer: :wait, changes: [:queued(wanted)] }
}

fn refusal(why: Refusal) -> Outcome { Outcome { answer: :refused(why) } }

// Frees the part's slot, or withdraws its claim if that's still waiting.
pub fn Cart.release(edit self, station: Position, part: Part) -> Outcome {
  claim terminates
  claim leads_to(old self, result.changes, self)

  // Only the station that claimed a part can release it.
  claim if (old self).is_claimed_by(station, part) {
    result.answer is :released
  } else {
    result.answer == :refused(if (old self).has_claim_for(part) { :taken } else { :unknown })
      and changes_nothing(old self, result, self)
  }

  // A released part has left both the slots and the queue.
  claim if result.answer is :released { not @has_claim_for(part) }

  // The notices tell all that happens once it has left.
  spec vacated = picture_of(old @rack, old @waiting).without(part)
  claim if result.answer is :released { is_served_fairly(vacated, result.notices, self) }

  if @rack.slot_of(part) is some(slot) {
    if @rack.slots[slot]?.station != station { return refusal(:taken) }
    @rack.clear(slot)
  } else {
    at = @waiting.find_where(waiter => waiter.part == part) else return refusal(:unknown)
    if @waiting[at].station != station { return refusal(:taken) }
    _ = @waiting.remove(at)
    proof filter_drops_one(old @waiting, at)
  }

  prove vacated.slots == @rack.slots
  prove vacated.waiting == @waiting
  notices = serve_waiting(edit @rack, edit @waiting)
  proof replay_does_no_harm(vacated, notices)
  proof changes_follow(picture_of(old @rack, old @waiting), :released(part), notices)
  Outcome { answer: :released, notices, changes: [:released(part)] + changes_of_notices(notices) }
}

// The station's parts that hold a slot, by slot, and then those that wait, oldest first.
pub fn Cart.claims_of(self, station: Position) -> List<(Part, Answer)> {
  // It has all of the station's claims and no others, each as it stands.
  claim every part: Part {
    result.has((part, :wait))
      == @waiting.any(waiter => waiter.part == part and waiter.station == station)
  }

  claim every part: Part {
    every slot: Position {
      result.has((part, :slot(slot)))
        == (slot < @rack.slots.size
          and @rack.slots[slot] is some(held)
          and held.part == part
          and held.station == station)
    }
  }

  claim result.size
    == @rack.slots.count(content => content?.station == station) + queue_length(@waiting, station)

  var claims = List<(Part, Answer)>()
  for slot, content in @rack.slots {
    if content is some(held) and held.station == station { claims.push((held.part, :slot(slot))) }
  }

  for waiter in @waiting {
    if waiter.station == station { claims.push((waiter.part, :wait)) }
  }

  claims
}
