import random
import ./drawn { Draw, drawn_plan, fixed_draws }
import ./fixtures { blue, green, mixer_1, mixer_2, plan_with, red, tank_1 }
import ./tally { finishes, harmed_batches, count_past }

// B1 has the tank until minute 110, and B2 keeps for 20 minutes once it's mixed.
fn second_red_at(due: u8) -> Plan {
  plan_with([(red, 0, [mixer_1, tank_1]), (red, due, [mixer_2, tank_1])])
}

test "a hold only harms if it's past its limit, and further than before" {
  expect harms(second_red_at(200), second_red_at(60)) == []
  expect harms(second_red_at(60), second_red_at(59))
    == [Harm { batch: 2, fate: :held_longer([Overstay { stage: 0, now: 1, was: 0 }]) }]
  expect harms(second_red_at(50), second_red_at(20))
    == [Harm { batch: 2, fate: :held_longer([Overstay { stage: 0, now: 40, was: 10 }]) }]
  expect harms(second_red_at(20), second_red_at(each(20, 50))) == []
}

test "a batch that's new, or that stays stuck, isn't harmed" {
  expect harms(plan_with([(red, 0, [mixer_1, tank_1])]), second_red_at(0)) == []

  // B1 can only spoil once it has started.
  circle = plan_with([
    (red, 100, [mixer_2, tank_1]),
    (blue, 0, [tank_1, mixer_2]),
    (green, 0, [mixer_2, mixer_1]),
    (green, 0, [mixer_1, mixer_2]),
  ])
  var sooner = copy circle
  sooner.set_due(1, 0)
  expect Outcome(circle).stay(1, 0) is none and Outcome(sooner).holdup(1, 0)?.expiry == 50
  expect harms(circle, sooner) == []
}

// The plan with one batch in other vessels, and at another time.
fn disturbed(plan: Plan, seed: u32) -> Plan {
  var rng = random.new(seed), next = copy plan
  batch = rng.choice(plan.batches.keys()) else return next
  next.set_due(batch, rng.below(300))
  for index, stage in plan.recipe_of(batch).stages {
    suited = plan.vessels_of(stage.kind)
    next.set_vessel(batch, index, suited[rng.below(suited.size)])
  }

  next
}

fn expect_harms_as_tallied(before: Plan, after: Plan) -> List<Harm> {
  found = harms(before, after)
  expect found.map(harm => harm.batch) == harmed_batches(before, after)

  (was, now) = (Outcome(before), Outcome(after))
  for harm in found {
    worse = List
      .filled_by(before.batch(harm.batch).route.size, stage => Overstay {
        stage,
        now: count_past(after, now, harm.batch, stage),
        was: count_past(before, was, harm.batch, stage),
      })
      .filter(it => it.now > it.was)

    expect harm.fate
      == match (finishes(before, was, harm.batch), finishes(after, now, harm.batch)) {
        (_, false) => Fate.stuck
        (false, true) => Fate.freed(worse)
        (true, true) => Fate.held_longer(worse)
      }
  }

  found
}

test "each harm is as the slow model counts it" (draw: Draw, seed: u32) {
  plan = drawn_plan(draw)
  _ = expect_harms_as_tallied(plan, disturbed(plan, seed))
}

test "that's true of the fixed draws, which have every kind of harm" {
  found = fixed_draws().flat_map(draw => {
    plan = drawn_plan(draw)
    other = disturbed(plan, draw.seed)
    expect_harms_as_tallied(plan, other) + expect_harms_as_tallied(other, plan)
  })

  expect found.any(harm => harm.fate == :stuck)
  expect found.any(harm => harm.fate is :held_longer(worse) and worse.size > 1)
  expect found.any(harm => harm.fate is :freed(worse) and worse.any(it => it.was > 0))
}
