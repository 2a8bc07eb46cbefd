fn Cart.ask(edit self, station: Position, part: Part, is_urgent: Bool = false) -> Answer {
  @submit(Claim { part, station, is_urgent }).answer
}

test "a station may have 100 waiting claims, whatever the others have" {
  var cart = Cart(Layout { slot_count: 2, reach: 1 })
  for n in 0..102 { expect cart.ask(0, "p{n}") is not :refused(_) }

  expect cart.ask(0, "extra") == :refused(:full)
  expect cart.ask(0, "p101") == :wait
  expect cart.ask(1, "other") == :wait

  _ = cart.release(0, "p0")
  expect cart.ask(0, "extra") == :wait
}

// Station 1 has 100 normal claims waiting. Station 2's hose is in its reach, and could move to
// slot 3.
fn cart_at_limit() -> Cart {
  var cart = Cart(Layout { slot_count: 6, reach: 1 })
  _ = cart.ask(2, "hose")
  for n in 0..102 { _ = cart.ask(1, "p{n}") }

  expect cart.ask(1, "extra") == :refused(:full)
  cart
}

test "a station at its limit may still bump, since that claim doesn't wait" {
  var cart = cart_at_limit()
  waiting = cart.waiting
  move = Move { held: Claim { part: "hose", station: 2 }, from: 2, to: 3 }
  seal = Claim { part: "seal", station: 1, is_urgent: true }
  expect cart.submit(seal) == Outcome {
    answer: :slot(2),
    notices: [:moved(move)],
    changes: [:moved(2, 3), :placed(seal, 2)],
  }

  expect cart.waiting == waiting
}

test "at the limit, an urgent claim that would have to wait is refused, and moves nothing" {
  var cart = cart_at_limit()

  // Either the hose has nowhere to go, or an earlier urgent claim can't be passed.
  if each(true, false) {
    expect cart.ask(2, "pin") == :slot(3)
  } else {
    expect cart.ask(1, "p101", is_urgent: true) == :wait
  }

  before = cart
  expect cart.submit(Claim { part: "seal", station: 1, is_urgent: true })
    == Outcome { answer: :refused(:full) }
  expect cart == before
}

test "at the limit, the first waiting claim can be marked urgent, and bumps" {
  var cart = cart_at_limit()
  expect cart.ask(1, "p2", is_urgent: true) == :wait
  expect (cart.rack.slot_of("p2"), cart.rack.slot_of("hose")) == (2, 3)
  expect cart.ask(1, "extra") == :wait
}

test "a bump wraps round the cart, and may move an urgent part" {
  var cart = Cart(Layout { slot_count: 6, reach: 1 })
  expect cart.ask(5, "hose", is_urgent: true) == :slot(5)
  _ = cart.ask(0, "bolt")
  _ = cart.ask(0, "nut")

  expect cart.ask(0, "seal", is_urgent: true) == :slot(5)
  expect cart.rack.slot_of("hose") == 4
}

test "a bump doesn't push a second part along to make room" {
  var cart = Cart(Layout { slot_count: 6, reach: 1 })
  for station in 0..4 { expect cart.ask(station, "p{station}") == :slot(station) }

  // p2 could go to slot 3 only if p3 went to slot 4, and p0 has nowhere to go.
  expect cart.ask(5, "p5") == :slot(5)
  expect cart.ask(1, "seal", is_urgent: true) == :wait
}

test "one release serves a normal claim, and then the urgent one behind it" {
  var cart = Cart(Layout { slot_count: 6, reach: 1 })
  _ = cart.ask(2, "hose")
  for part in ["bolt", "nut", "clip", "seal"] { _ = cart.ask(1, part) }

  expect cart.ask(1, "seal", is_urgent: true) == :wait
  _ = cart.release(1, "bolt")
  expect cart.claims_of(1) == [("nut", :slot(0)), ("clip", :slot(1)), ("seal", :slot(2))]
  expect cart.claims_of(2) == [("hose", :slot(3))]
}

test "an urgent claim behind its station's normal one passes nobody until it's first" {
  var cart = Cart(Layout { slot_count: 3, reach: 1 })
  for part in ["a", "b", "c"] { _ = cart.ask(0, part) }
  for part in ["nut", "pin"] { _ = cart.ask(1, part) }
  _ = cart.ask(2, "cap")
  _ = cart.ask(1, "clip")
  _ = cart.ask(2, "seal", is_urgent: true)

  // The three normal claims are served by age, and only then does seal pass clip.
  for part in ["a", "b", "c"] { _ = cart.release(0, part) }
  expect cart.rack.slots.map(content => content?.part) == ["nut", "pin", "cap"]
  _ = cart.release(1, "nut")
  expect cart.claims_of(2) == [("seal", :slot(0)), ("cap", :slot(2))]
}

test "an older urgent claim that has to bump goes before a newer one that reaches the slot" {
  var cart = Cart(Layout { slot_count: 6, reach: 1 })
  _ = cart.ask(2, "hose")
  for part in ["bolt", "nut"] { _ = cart.ask(1, part) }
  for part in ["a", "b", "c"] { _ = cart.ask(4, part) }
  _ = cart.ask(1, "seal", is_urgent: true)
  _ = cart.ask(4, "cap", is_urgent: true)

  _ = cart.release(4, "b")
  expect (cart.rack.slot_of("seal"), cart.rack.slot_of("hose")) == (2, 3)
  expect cart.waiting == [Claim { part: "cap", station: 4, is_urgent: true }]
}

fn Cart.snapshot(self) -> Snapshot { Snapshot { slots: @rack.slots, waiting: @waiting } }

test "a wider reach serves waiting claims, bumps included, and moves nothing else" {
  var cart = Cart(Layout { slot_count: 6, reach: 0 })
  for station in 0..3 { _ = cart.ask(station, "p{station}") }
  _ = cart.ask(1, "seal", is_urgent: true)
  _ = cart.ask(1, "clip")

  (restored, notices) = Cart.restore(Layout { slot_count: 6, reach: 1 }, cart.snapshot())
  expect notices == [
    :moved(Move { held: Claim { part: "p0", station: 0 }, from: 0, to: 5 }),
    :granted(Claim { part: "seal", station: 1, is_urgent: true }, 0),
  ]
  expect restored.claims_of(1) == [("seal", :slot(0)), ("p1", :slot(1)), ("clip", :wait)]
  expect restored.claims_of(2) == [("p2", :slot(2))]
}

test "a part that was in reach round the end of the cart doesn't fit a longer one" {
  var cart = Cart(Layout { slot_count: 6, reach: 1 })
  for part in ["bolt", "nut", "clip"] { _ = cart.ask(0, part) }

  expect Cart.restore(Layout { slot_count: 7, reach: 1 }, cart.snapshot()) fails :misfit("clip")
}

test "a claim doesn't fit if its station is off the cart, even while it waits" {
  far = Claim { part: "bolt", station: 3 }
  saved = each(Snapshot { slots: [far] }, Snapshot { waiting: [far] })
  expect Cart.restore(Layout { slot_count: 3, reach: 9 }, saved) fails :misfit("bolt")
}

test "claims that no cart could have had aren't restored" {
  bolt = Claim { part: "bolt", station: 0 }
  saved = each(
    Snapshot { slots: [bolt, bolt] },
    Snapshot { slots: [bolt], waiting: [bolt] },
    Snapshot { waiting: [Claim { part: "bolt", station: 1 }, bolt] },
    Snapshot { waiting: List.filled_by(100, n => Claim { part: "p{n}", station: 0 }) + [bolt] },
  )
  expect Cart.restore(Layout { slot_count: 2, reach: 1 }, saved) fails :conflict("bolt")
}
