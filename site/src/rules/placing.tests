import ./fixtures { blue, mixer_1, mixer_2, plan_with, red, tank_1 }

test "a dropped batch keeps its first vessel, and its later stages steer clear of a circle" {
  placed =
    place(plan_with([(red, 0, [mixer_1, tank_1])]), blue, 5, tank_1) else panic("it's refused")
  expect placed.plan.batch(2).route == [tank_1, mixer_2]
  expect placed.plan.batch(2).due == 5
}

expect place(plan_with([]), red, 0, tank_1) is none

test "an appended batch waits for nothing" {
  placed = append(plan_with([(red, 0, [mixer_1, tank_1])]), red) else panic("it's refused")
  expect placed.plan.batch(2).due == 110
  expect Totals(placed.plan) == Totals { last_move: 220 }
}
