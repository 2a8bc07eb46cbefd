fn Cart.ask(edit self, station: Position, part: Part, is_urgent: Bool = false) -> Answer {
  @submit(Claim { part, station, is_urgent }).answer
}

test "a station may have 100 waiting claims, whatever the others have" {
  var cart = Cart(Layout { slot_count: 2, reach: 1 })
  for n in 0..102 { expect cart.ask(0, "p{n}") is not :refused(_) }

  expect cart.ask(0, "extra") == :refused(:full)
  expect cart.ask(0, "p101") == :wait
  expect cart.ask(1, "other") == :wait

  _ = cart.release(0, "p0")
  expect cart.ask(0, "extra") == :wait
}

test "a bump wraps round the cart, and may move an urgent part" {
  var cart = Cart(Layout { slot_count: 6, reach: 1 })
  expect cart.ask(5, "hose", is_urgent: true) == :slot(5)
  _ = cart.ask(0, "bolt")
  _ = cart.ask(0, "nut")

  expect cart.ask(0, "seal", is_urgent: true) == :slot(5)
  expect cart.rack.slot_of("hose") == 4
}

test "a bump doesn't push a second part along to make room" {
  var cart = Cart(Layout { slot_count: 6, reach: 1 })
  for station in 0..4 { expect cart.ask(station, "p{station}") == :slot(station) }

  // p2 could go to slot 3 only if p3 went to slot 4, and p0 has nowhere to go.
  expect cart.ask(5, "p5") == :slot(5)
  expect cart.ask(1, "seal", is_urgent: true) == :wait
}

test "one release serves a normal claim, and then the urgent one behind it" {
  var cart = Cart(Layout { slot_count: 6, reach: 1 })
  _ = cart.ask(2, "hose")
  for part in ["bolt", "nut", "clip", "seal"] { _ = cart.ask(1, part) }

  expect cart.ask(1, "seal", is_urgent: true) == :wait
  _ = cart.release(1, "bolt")
  expect cart.claims_of(1) == [("nut", :slot(0)), ("clip", :slot(1)), ("seal", :slot(2))]
  expect cart.claims_of(2) == [("hose", :slot(3))]
}
