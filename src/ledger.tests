import random
import ./cart { Cart }
import ./layout { Layout }
import ./model { Model, Step }

fn changes_of_step(edit cart: Cart, step: Step) -> List<Change> {
  match step {
    :submit(wanted) => cart.submit(wanted).changes
    :release(station, part) => cart.release(station, part).changes
  }
}

type SmallSize = Int where 1 <= it <= 12
type SmallReach = Int where 0 <= it <= 2

test "a ledger of the changes restores the very same cart" (
  size: SmallSize,
  reach: SmallReach,
  seed: u64,
) {
  layout = Layout { slot_count: size, reach }
  var cart = Cart(layout), model = Model { size, reach }, ledger = Ledger(), rng = random.new(seed)
  for _ in 0..200 {
    step = model.random_step(edit rng)
    _ = model.apply(step)

    before = cart
    changes = changes_of_step(edit cart, step)
    expect changes.is_empty() == (cart == before)
    ledger.apply(changes)

    // This is what a checkpoint and a restart do.
    if rng.below(20) == 0 {
      summary = ledger.summary()
      ledger = Ledger()
      ledger.apply(summary)
    }

    expect Cart.restore(layout, ledger.snapshot()) == (cart, [])
  }
}

test "a marked claim keeps its turn, and one that's released and made again goes last" {
  claims = List.filled_by(3, n => Claim { part: "p{n}", station: 0 })
  marked = Claim { ..claims[1], is_urgent: true }
  var ledger = Ledger()
  ledger.apply(claims.map(wanted => Change.queued(wanted)))
  ledger.apply([:released("p0"), :queued(claims[0]), :queued(marked)])
  expect ledger.snapshot().waiting == [marked, claims[2], claims[0]]
}
