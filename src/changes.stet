// What a command did to the cart, in the form that's saved. Changes record results, not commands,
// so reading them back needs neither the rules nor the size and reach that the cart had then.
part of cart

pub type Change =
  | queued(Claim)                        // It joined the queue, or was marked urgent there.
  | placed(Claim, slot: Position)        // It took a free slot, and left the queue if it was there.
  | moved(from: Position, to: Position)  // The part in one slot went to a free one.
  | released(Part)                       // It left its slot or the queue.

pub fn changes_of_notices(notices: [Notice]) -> List<Change> { notices.map(change_of) }

fn change_of(notice: Notice) -> Change {
  match notice {
    :granted(served, slot) => :placed(served, slot)
    :moved(move) => :moved(move.from, move.to)
  }
}

// What a change means, for the proofs. It's none if that couldn't have happened.
spec fn Picture.changed_by(self, change: Change) -> Picture? {
  match change {
    :queued(wanted) => {
      waiting = if has_part(@waiting, wanted.part) {
        @waiting.map(waiter => if waiter.part == wanted.part { wanted } else { waiter })
      } else {
        @waiting + [wanted]
      }

      Picture { slots: @slots, waiting }
    }
    :placed(held, slot) => {
      if not @is_free(slot) { return none }
      waiting = @waiting.filter(waiter => waiter.part != held.part)
      Picture { slots: @slots.with_item_at(slot, held), waiting }
    }
    :moved(from, to) => {
      if not (from < @slots.size and @is_free(to)) { return none }
      Picture {
        slots: @slots.with_item_at(to, @slots[from]).with_item_at(from, none),
        waiting: @waiting,
      }
    }
    :released(part) => @without(part)
  }
}

spec fn Picture.changed_by_all(self, changes: [Change]) -> Picture? {
  last = changes.last() else return self
  (try @changed_by_all(changes[..changes.size - 1])).changed_by(last)
}

// Whether acting out the changes in order on one cart gives exactly the other.
pub spec fn leads_to(before: Cart, changes: [Change], after: Cart) -> Bool {
  picture_of(before.rack, before.waiting).changed_by_all(changes)
    == picture_of(after.rack, after.waiting)
}

// A command's own change, and then those made of its notices, end where the notices do.
proof fn changes_follow(start: Picture, first: Change, notices: [Notice]) {
  claim if start.changed_by(first) is some(next)
      and next.waiting.all_distinct(waiter => waiter.part)
      and next.replay(notices) is some(end) {
    start.changed_by_all([first] + notices.map(change_of)) == end
  }

  next = start.changed_by(first) else return
  if not next.waiting.all_distinct(waiter => waiter.part) { return }
  first_then_rest(start, first, notices.map(change_of))
  notices_carry_over(next, notices, notices.map(change_of))
}

// The changes that are made of some notices do what those notices tell.
proof fn notices_carry_over(start: Picture, notices: [Notice], changes: [Change]) {
  require start.waiting.all_distinct(waiter => waiter.part)
  require changes == notices.map(change_of)
  claim if start.replay(notices) is some(end) {
    start.changed_by_all(changes) == end and end.waiting.all_distinct(waiter => waiter.part)
  }

  last = notices.last() else return
  earlier = notices[..notices.size - 1]
  notices_carry_over(start, earlier, changes[..changes.size - 1])
  if start.replay(earlier) is some(then)
      and last is :granted(served, _)
      and then.waiting.find_where(waiter => waiter.station == served.station) is some(at) {
    filter_drops_one(then.waiting, at)
  }
}

proof fn first_then_rest(start: Picture, first: Change, rest: [Change]) {
  claim if start.changed_by(first) is some(next) {
    start.changed_by_all([first] + rest) == next.changed_by_all(rest)
  }

  if not rest.is_empty() { first_then_rest(start, first, rest[..rest.size - 1]) }
}
