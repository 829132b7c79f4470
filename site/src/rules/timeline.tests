fn step_in(vessel: VesselId, work: Length = 30) -> Step { Step { vessel, work, transfer: 10 } }

test "a transfer has its source, its destination and a pump together" {
  var timeline = Timeline(1)
  source = timeline.start(1, step_in(1), 5)
  expect timeline.move_on(source, step_in(2)) == 1

  expect timeline.stays[0].exit == Exit { span: Span { from: 35, to: 45 }, pump: 0, next: 1 }
  expect timeline.stays.all(stay => stay.occupies(35) and stay.occupies(44))
  expect not timeline.stays[0].occupies(45) and not timeline.stays[1].occupies(34)
  expect timeline.empty_from(1, 0) == 45 and timeline.holder(1) is none
  expect timeline.empty_from(2, 0) is none and timeline.holder(2) == 1
}

test "a mix waits for a pump only if they're all busy" {
  pumps = each(1, 2)
  var timeline = Timeline(pumps)
  first = timeline.start(1, step_in(1), 0)
  second = timeline.start(2, step_in(2), 0)
  _ = timeline.move_on(first, none)
  expect timeline.exit_time(second, step_in(3)) == (if pumps == 1 { 40 } else { 30 })
}

test "a second stage in the same vessel needs no pump" {
  var timeline = Timeline(1)
  first = timeline.start(1, step_in(1), 0)
  _ = timeline.move_on(first, step_in(1, work: 20))
  expect timeline.stays[1].ready == 50
  expect timeline.pumps_idle_from == [0]
}

test "two full vessels can't trade, even with a pump each" {
  var timeline = Timeline(2)
  first = timeline.start(1, step_in(1), 0)
  second = timeline.start(2, step_in(2), 0)
  expect timeline.exit_time(first, step_in(2)) is none
  expect timeline.exit_time(second, step_in(1)) is none
}
