import json
import ./choices { with_vessel_out }
import ./drawn { Draw, drawn_plan, fixed_draws, losses }
import ./fixtures { blue, green, mixer_1, mixer_2, plan_with, red, tank_1 }
import ./tally { harmed_batches }
import ./units { minutes_a_week }

test "a dropped batch keeps its first vessel, and its later stages steer clear of a circle" {
  placed =
    place(plan_with([(red, 0, [mixer_1, tank_1])]), blue, 5, tank_1) else panic("it's refused")
  expect placed.plan.batch(2).route == [tank_1, mixer_2]
  expect placed.plan.batch(2).due == 5
}

expect place(plan_with([]), red, 0, tank_1) is none

test "an appended batch waits for nothing" {
  placed = append(plan_with([(red, 0, [mixer_1, tank_1])]), red) else panic("it's refused")
  expect placed.plan.batch(2).due == 110
  expect Totals(placed.plan) == Totals { last_move: 220 }
}

test "the vessels that are chosen never lose more than the first of each kind would" {
  for plan in fixed_draws().map(drawn_plan) {
    for recipe in plan.recipes.keys() {
      var unsearched = copy plan
      _ = unsearched.add_batch(recipe, 10)
      placed = place(plan, recipe, 10, none) else panic("it's refused")
      expect losses(placed.plan) <= losses(unsearched)
    }
  }
}

// Returns whether a batch was added.
fn expect_harmless_append(plan: Plan, recipe: RecipeId) -> Bool {
  placed = append(plan, recipe) else {
    for stay in Outcome(plan).stays {
      if (stay.exit?.span.to else stay.ready) > minutes_a_week { return false }
    }

    panic("nothing was added, though the plant falls still within the week")
  }

  expect harmed_batches(plan, placed.plan) == []
  added = placed.plan.batch(placed.batch)
  expect added.recipe == recipe and plan.batches.all((_, other) => other.due <= added.due)

  var others = copy placed.plan
  others.remove_batch(placed.batch)
  expect others == plan
  true
}

// The same plan, put off so that its last batch is due this long before the week ends.
fn near_the_end(plan: Plan, minutes_left: Int) -> Plan {
  var late = copy plan
  for id, batch in plan.batches {
    late.set_due(id, minutes_a_week - minutes_left - (plan.last_due() - batch.due))
  }

  late
}

// B1 gets the highest number that there is, so the next batch is B1 and goes first in a tie.
fn with_highest_number(plan: Plan) -> Plan {
  text = json.encode(plan).replace(`"batches":[[1,`, "\"batches\":[[{Int.max_value()},")
  json.try_decode<Plan>(text) else panic("that isn't a plan")
}

test "an appended batch harms no other, and is only refused if the plant runs past the week" (
  draw: Draw,
  minutes_left: u8,
) {
  plan = drawn_plan(draw)
  for variant in [plan, near_the_end(plan, minutes_left), with_highest_number(plan)] {
    for recipe in plan.recipes.keys() { _ = expect_harmless_append(variant, recipe) }
  }
}

test "that's true of the fixed draws, of which some are refused at the end of the week" {
  set_time_limit(120s)
  var added_late = List<Bool>()
  for index, plan in fixed_draws().map(drawn_plan) {
    for recipe in plan.recipes.keys() {
      expect expect_harmless_append(plan, recipe)
      added_late.push(expect_harmless_append(near_the_end(plan, index), recipe))
    }
  }

  expect added_late.has(true) and added_late.has(false)
}

test "a batch that would free a circle, and so spoil a mix, waits until the plant is still" {
  // B2 and B3 are stuck from minute 40. Once they're freed, the other Red waits 40 minutes for the
  // tank, and it only keeps for 20.
  var plan = with_highest_number(plan_with([
    (red, 10, [mixer_1, tank_1]),
    (blue, 0, [tank_1, mixer_1]),
    (red, 10, [mixer_1, tank_1]),
  ]))
  plan.remove_vessel(mixer_2)
  expect expect_harmless_append(plan, green)
  expect append(plan, green).map(placed => placed.plan.batch(1).due) == 40
}

test "a new batch passes by the first vessel of its kind if that's out of service" {
  plan = with_vessel_out(plan_with([]), "Mixer 1")
  expect append(plan, red).map(placed => placed.plan.batch(1).route)
    == some([some(mixer_2), some(tank_1)])
  expect place(plan, red, 0, mixer_1) is none
}
