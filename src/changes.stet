// What a command did to the cart, in the form that's saved. Changes record results, not commands,
// so reading them back needs neither the rules nor the size and reach that the cart had then.
part of cart

pub type Change =
  | queued(Claim)                        // It joined the queue, or was marked urgent there.
  | placed(Claim, slot: Position)        // It took a free slot, and left the queue if it was there.
  | moved(from: Position, to: Position)  // The part in one slot went to a free one.
  | released(Part)                       // It left its slot or the queue.

pub fn changes_of_claim(wanted: Claim, outcome: Outcome) -> List<Change> {
  if outcome.is_repeat { return [] }
  match outcome.answer {
    :slot(slot) => changes_of_notices(outcome.notices) + [:placed(wanted, slot)]
    :wait => [:queued(wanted)] + changes_of_notices(outcome.notices)
    :released | :refused(_) => []
  }
}

pub fn changes_of_release(part: Part, outcome: Outcome) -> List<Change> {
  if outcome.answer is not :released { return [] }
  [:released(part)] + changes_of_notices(outcome.notices)
}

pub fn changes_of_notices(notices: [Notice]) -> List<Change> { notices.map(change_of) }

fn change_of(notice: Notice) -> Change {
  match notice {
    :granted(served, slot) => :placed(served, slot)
    :moved(move) => :moved(move.from, move.to)
  }
}
