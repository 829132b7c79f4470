import random
import ../fixtures/builders { at, plant, with_batches }
import ../fixtures/plans { second_pink_at }
import ../fixtures/recipes { blue, pink, yellow }
import ./drawn { Draw, drawn_plan, fixed_draws }
import ./tally { finishes, harmed_batches, count_past }

test "a hold only harms if it's past its limit, and further than before" {
  expect harms(second_pink_at("09:20"), second_pink_at("07:00")) == []
  expect harms(second_pink_at("07:00"), second_pink_at("06:59"))
    == [Harm { batch: 2, fate: :held_longer([Overstay { stage: 0, now: 1, was: 0 }]) }]
  expect harms(second_pink_at("06:50"), second_pink_at("06:20"))
    == [Harm { batch: 2, fate: :held_longer([Overstay { stage: 0, now: 40, was: 10 }]) }]
  expect harms(second_pink_at("06:20"), second_pink_at(each("06:20", "06:50"))) == []
}

test "a batch that's new, or that stays stuck, isn't harmed" {
  alone = with_batches(plant(mixers: 2), [(pink, "06:00", ["Mixer 1", "Tank 1"])])
  expect harms(alone, second_pink_at("06:00")) == []

  // B1 can only spoil once it has started.
  circle = with_batches(plant(mixers: 2), [
    (pink, "07:40", ["Mixer 2", "Tank 1"]),
    (blue, "06:00", ["Tank 1", "Mixer 2"]),
    (yellow, "06:00", ["Mixer 2", "Mixer 1"]),
    (yellow, "06:00", ["Mixer 1", "Mixer 2"]),
  ])
  var sooner = copy circle
  sooner.set_due(1, at("06:00"))
  expect Outcome(circle).stay(1, 0) is none and Outcome(sooner).holdup(1, 0)?.expiry == at("06:50")
  expect harms(circle, sooner) == []
}

// The plan with one batch in other vessels, and at another time.
fn disturbed(plan: Plan, seed: u32) -> Plan {
  var rng = random.new(seed), next = copy plan
  batch = rng.choice(plan.batches.keys()) else return next
  next.set_due(batch, rng.below(300))
  for index, stage in plan.recipe_of(batch).stages {
    suited = plan.vessels_of(stage.kind)
    next.set_vessel(batch, index, suited[rng.below(suited.size)])
  }

  next
}

fn expect_harms_as_tallied(before: Plan, after: Plan) -> List<Harm> {
  found = harms(before, after)
  expect found.map(harm => harm.batch) == harmed_batches(before, after)

  (was, now) = (Outcome(before), Outcome(after))
  for harm in found {
    worse = List
      .filled_by(before.batch(harm.batch).route.size, stage => Overstay {
        stage,
        now: count_past(after, now, harm.batch, stage),
        was: count_past(before, was, harm.batch, stage),
      })
      .filter(it => it.now > it.was)

    expect harm.fate
      == match (finishes(before, was, harm.batch), finishes(after, now, harm.batch)) {
        (_, false) => Fate.stuck
        (false, true) => Fate.freed(worse)
        (true, true) => Fate.held_longer(worse)
      }
  }

  found
}

test "each harm is as the slow model counts it" (draw: Draw, seed: u32) {
  plan = drawn_plan(draw)
  _ = expect_harms_as_tallied(plan, disturbed(plan, seed))
}

test "the fixed draws have every kind of harm, and each is as the slow model counts it" {
  found = fixed_draws().flat_map(draw => {
    plan = drawn_plan(draw)
    other = disturbed(plan, draw.seed)
    expect_harms_as_tallied(plan, other) + expect_harms_as_tallied(other, plan)
  })

  expect found.any(harm => harm.fate == :stuck)
  expect found.any(harm => harm.fate is :held_longer(worse) and worse.size > 1)
  expect found.any(harm => harm.fate is :freed(worse) and worse.any(it => it.was > 0))
}
