fn Hubs.alarms_until_due(edit self) -> Int {
  var alarms = 1
  while not @count_false_alarm(events_in_doubt: 1_000) { alarms += 1 }
  alarms
}

test "a poor hub doubles the wait, a good one ends it, and one that's found again has to do more" {
  var hubs = Hubs(alarms_before_first: 3)
  expect not hubs.count_false_alarm(events_in_doubt: 7)
  expect hubs.alarms_until_due() == 3
  for (hub, events_cleared, wait) in [(1, 7, 6), (2, 8, 1), (2, 71, 2), (1, 72, 1)] {
    hubs.schedule_next(hub, events_cleared)
    expect hubs.alarms_until_due() == wait
  }
}
