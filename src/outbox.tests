test "lines are collected once, in order, by their own station" with Outboxes = new() {
  session = tasks.current_unit()
  Outboxes.open(1, session)
  expect not Outboxes.has_news(1, session)

  Outboxes.post(1, "a\n")
  Outboxes.post(2, "not for this station\n")
  Outboxes.post(1, "b\n")
  expect Outboxes.has_news(1, session)
  expect Outboxes.collect(1, session) == :lines("a\nb\n")
  expect Outboxes.collect(1, session) == :lines("")
}

test "a session that falls behind is dismissed, and never sees a gap" with Outboxes = new() {
  session = tasks.current_unit()
  Outboxes.open(1, session)
  Outboxes.post(1, "x".repeat(max_unsent_size - 2))
  expect Outboxes.is_open_for(1, session)

  Outboxes.post(1, "too long\n")
  Outboxes.post(1, "a\n")
  expect not Outboxes.is_open_for(1, session)
  expect Outboxes.collect(1, session) == :dismissed(:behind)
}
