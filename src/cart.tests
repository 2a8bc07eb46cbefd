test "a station may have 100 waiting claims, whatever the others have" {
  var cart = Cart(Layout { slot_count: 2, reach: 1 })
  for n in 0..102 {
    expect cart.submit(Claim { part: "p{n}", station: 0 }) is not :refused(_)
  }

  expect cart.submit(Claim { part: "extra", station: 0 }) == :refused(:full)
  expect cart.submit(Claim { part: "p101", station: 0 }) == :wait
  expect cart.submit(Claim { part: "other", station: 1 }) == :wait

  _ = cart.release(0, "p0")
  expect cart.submit(Claim { part: "extra", station: 0 }) == :wait
}
