import json
import ../fixtures/builders {
  at, plant, recipe_id, route_of, vessel_id, with_batches, with_vessel_out,
}
import ../fixtures/recipes { blue, pink, yellow }
import ./drawn { Draw, drawn_plan, fixed_draws, losses }
import ./tally { harmed_batches }
import ./units { minutes_a_week }

fn one_pink() -> Plan {
  with_batches(plant(mixers: 2, recipes: [pink, blue]), [(pink, "06:00", ["Mixer 1", "Tank 1"])])
}

test "a dropped batch keeps its first vessel, and its later stages steer clear of a circle" {
  plan = one_pink()
  placed = place(plan, recipe_id(plan, blue), at("06:05"), vessel_id(plan, "Tank 1"))
    else panic("it's refused")
  expect route_of(placed.plan, 2) == ["Tank 1", "Mixer 2"]
  expect placed.plan.batch(2).due == at("06:05")
}

test "a batch isn't placed in a vessel that can't do its first stage" {
  plan = plant(mixers: 2, recipes: [pink])
  expect place(plan, recipe_id(plan, pink), at("06:00"), vessel_id(plan, "Tank 1")) is none
}

test "an appended batch waits for nothing" {
  placed = append(one_pink(), recipe_id(one_pink(), pink)) else panic("it's refused")
  expect placed.plan.batch(2).due == at("07:50")
  expect Totals(placed.plan) == Totals { last_move: at("09:40") }
}

test "the vessels that are chosen never lose more than the first of each kind would" {
  for plan in fixed_draws().map(drawn_plan) {
    for recipe in plan.recipes.keys() {
      var unsearched = copy plan
      _ = unsearched.add_batch(recipe, 10)
      placed = place(plan, recipe, 10, none) else panic("it's refused")
      expect losses(placed.plan) <= losses(unsearched)
    }
  }
}

// Returns whether a batch was added.
fn expect_harmless_append(plan: Plan, recipe: RecipeId) -> Bool {
  placed = append(plan, recipe) else {
    for stay in Outcome(plan).stays {
      if (stay.exit?.span.to else stay.ready) > minutes_a_week { return false }
    }

    panic("nothing was added, though the plant falls still within the week")
  }

  expect harmed_batches(plan, placed.plan) == []
  added = placed.plan.batch(placed.batch)
  expect added.recipe == recipe and plan.batches.all((_, other) => other.due <= added.due)

  var others = copy placed.plan
  others.remove_batch(placed.batch)
  expect others == plan
  true
}

// The same plan, put off so that its last batch is due this long before the week ends.
fn near_the_end(plan: Plan, minutes_left: Int) -> Plan {
  var late = copy plan
  for id, batch in plan.batches {
    late.set_due(id, minutes_a_week - minutes_left - (plan.last_due() - batch.due))
  }

  late
}

// B1 gets the highest number that there is, so the next batch is B1 and goes first in a tie.
fn with_highest_number(plan: Plan) -> Plan {
  text = json.encode(plan).replace(`"batches":[[1,`, "\"batches\":[[{Int.max_value()},")
  json.try_decode<Plan>(text) else panic("that isn't a plan")
}

test "an appended batch harms no other, and is only refused if the plant runs past the week" (
  draw: Draw,
  minutes_left: u8,
) {
  plan = drawn_plan(draw)
  for variant in [plan, near_the_end(plan, minutes_left), with_highest_number(plan)] {
    for recipe in plan.recipes.keys() { _ = expect_harmless_append(variant, recipe) }
  }
}

test "a batch that's appended to a fixed draw harms no other, and some are refused as the week ends" {
  set_time_limit(120s)
  var added_late = List<Bool>()
  for index, plan in fixed_draws().map(drawn_plan) {
    for recipe in plan.recipes.keys() {
      expect expect_harmless_append(plan, recipe)
      added_late.push(expect_harmless_append(near_the_end(plan, index), recipe))
    }
  }

  expect added_late.has(true) and added_late.has(false)
}

test "a batch that would free a circle, and so spoil a mix, waits until the plant is still" {
  // B2 and B3 are stuck from 06:40. Once they're freed, the other Pink waits 40 minutes for the
  // tank, and it only keeps for 20.
  plan = with_highest_number(with_batches(plant(recipes: [pink, blue, yellow]), [
    (pink, "06:10", ["Mixer 1", "Tank 1"]),
    (blue, "06:00", ["Tank 1", "Mixer 1"]),
    (pink, "06:10", ["Mixer 1", "Tank 1"]),
  ]))
  added = recipe_id(plan, yellow)
  expect expect_harmless_append(plan, added)
  expect append(plan, added).map(placed => placed.plan.batch(1).due) == at("06:40")
}

test "a new batch passes by the first vessel of its kind if that's out of service" {
  plan = with_vessel_out(plant(mixers: 2, recipes: [pink]), "Mixer 1")
  placed = append(plan, recipe_id(plan, pink)) else panic("it's refused")
  expect route_of(placed.plan, 1) == ["Mixer 2", "Tank 1"]
  expect place(plan, recipe_id(plan, pink), at("06:00"), vessel_id(plan, "Mixer 1")) is none
}
