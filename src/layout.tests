fn slots_in_reach(layout: Layout, station: Position) -> List<Int> {
  var slots = List<Int>()
  for slot in 0..layout.slot_count {
    if layout.reaches(station, slot) { slots.push(slot) }
  }

  slots
}

test "reach goes both ways, and wraps round the cart" {
  layout = Layout { slot_count: 8, reach: 2 }
  expect slots_in_reach(layout, 4) == [2, 3, 4, 5, 6]
  expect slots_in_reach(layout, 0) == [0, 1, 2, 6, 7]
  expect slots_in_reach(layout, 7) == [0, 1, 5, 6, 7]
}

test "a reach may be nothing, or longer than the cart" {
  expect slots_in_reach(Layout { slot_count: 4, reach: 0 }, 3) == [3]
  expect slots_in_reach(Layout { slot_count: 4, reach: 99 }, 3) == [0, 1, 2, 3]
  expect slots_in_reach(Layout { slot_count: 1, reach: 1 }, 0) == [0]
}
