import ./drawn { drawn_plan, fixed_draws, losses }
import ./fixtures { blue, mixer_1, mixer_2, plan_with, red, tank_1 }

test "a dropped batch keeps its first vessel, and its later stages steer clear of a circle" {
  placed =
    place(plan_with([(red, 0, [mixer_1, tank_1])]), blue, 5, tank_1) else panic("it's refused")
  expect placed.plan.batch(2).route == [tank_1, mixer_2]
  expect placed.plan.batch(2).due == 5
}

expect place(plan_with([]), red, 0, tank_1) is none

test "an appended batch waits for nothing" {
  placed = append(plan_with([(red, 0, [mixer_1, tank_1])]), red) else panic("it's refused")
  expect placed.plan.batch(2).due == 110
  expect Totals(placed.plan) == Totals { last_move: 220 }
}

test "the vessels that are chosen never lose more than the first of each kind would" {
  for plan in fixed_draws().map(drawn_plan) {
    for recipe in plan.recipes.keys() {
      var unsearched = copy plan
      _ = unsearched.add_batch(recipe, 10)
      placed = place(plan, recipe, 10, none) else panic("it's refused")
      expect losses(placed.plan) <= losses(unsearched)
    }
  }
}
