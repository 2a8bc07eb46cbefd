// The claims that a series of changes adds up to. A change takes about the same time however many
// claims are waiting, so even a long journal is read back quickly.
import ./cart { Change, Snapshot }
import ./layout { max_slots }
import ./rack { Claim, Part }

// Removing an entry disturbs a Map's order, so each waiting claim has its turn beside it.
data Waiter { wanted: Claim, turn: Int }

pub type Ledger {
  slots: List<Claim?> = List.filled_by(max_slots, _ => none),
  waiters: Map<Part, Waiter> = Map(),
  last_turn: Int = 0,
} where slots.size == max_slots

pub fn Ledger.new() -> Ledger { Ledger {} }

pub fn Ledger.apply(edit self, changes: [Change]) {
  for change in changes {
    match change {
      :queued(wanted) => {
        @last_turn += 1
        turn = @waiters.get(wanted.part)?.turn else @last_turn
        @waiters[wanted.part] = Waiter { wanted, turn }
      }
      :placed(held, slot) => {
        _ = @waiters.swap_remove(held.part)
        @slots[slot] = held
      }
      :moved(from, to) => @slots.swap(from, to)
      :released(part) => {
        _ = @waiters.swap_remove(part)
        if @slots.find_where(content => content?.part == part) is some(slot) { @slots[slot] = none }
      }
    }
  }
}

pub fn Ledger.snapshot(self) -> Snapshot {
  var waiters = @waiters.values()
  waiters.sort_by_int(waiter => waiter.turn)
  Snapshot { slots: @slots, waiting: waiters.map(waiter => waiter.wanted) }
}

// One change for each claim, which together add up to this ledger.
pub fn Ledger.summary(self) -> List<Change> {
  Snapshot { slots, waiting } = @snapshot()
  var changes = List<Change>()
  for slot, content in slots {
    if content is some(held) { changes.push(:placed(held, slot)) }
  }

  for waiter in waiting { changes.push(:queued(waiter)) }

  changes
}
