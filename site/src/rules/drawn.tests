// Generated plans. They're built from a seed, since plans that are generated field by field are
// seldom busy enough to use up their pumps.
import random { Rng }
import ./outcome { Outcome }
import ./plan { Plan }
import ./recipe { Kind, Recipe, Stage, max_stages }

pub type BatchCount = Int where 0 <= it <= 12

// A draw with fewer batches has the same plant and the same first batches, so failures shrink.
// Unless it `has_choices`, every stage is pinned, none is limited, and there are no outages.
pub data Draw { seed: u32, batches: BatchCount, has_choices: Bool, has_outages: Bool }

pub fn drawn_plan(draw: Draw) -> Plan {
  var rng = random.new(draw.seed)
  var plan = Plan()
  plan.set_pumps([1, 1, 1, 2, 2, 3, 4][rng.below(7)])
  for _ in 0..(3 * (plan.pumps - 1) + rng.below(5)) { plan.add_vessel(Kind.all[rng.below(2)]) }

  // Times are whole numbers of ticks, so that ties are common.
  tick = [1, 5, 10][rng.below(3)]
  recipes = List.filled_by(3, _ => plan.add_recipe(drawn_recipe(edit rng, tick)))
  spread = [1, 10, 40][rng.below(3)]

  // Routes that go anywhere soon meet in a circle. Those that mostly go one way make long queues.
  is_one_way = rng.chance(0.5)
  for _ in 0..draw.batches {
    id = plan.add_batch(recipes[rng.below(3)], rng.below(spread) * tick)
      else panic("the chart is full")
    var lowest = 0
    for index, stage in copy plan.recipe_of(id).stages {
      suited = plan.vessels_of(stage.kind)
      vessel = rng.choice(suited.filter(it => it >= lowest)) else suited[suited.size - 1]
      plan.set_vessel(id, index, vessel)
      if is_one_way { lowest = vessel }
    }
  }

  // This leaves a gap, so that a batch's number isn't always its place in the plan.
  if draw.seed % 3 == 0 { plan.remove_batch(2) }
  if draw.has_choices { add_choices(edit plan, draw.seed) }
  if draw.has_choices and draw.has_outages { add_outages(edit plan, draw.seed) }
  plan
}

fn add_outages(edit plan: Plan, seed: u32) {
  var rng = random.new(u64(seed) + 2)
  for id in plan.vessels.keys() {
    if rng.chance(0.5) { plan.set_in_service(id, false) }
  }
}

fn add_choices(edit plan: Plan, seed: u32) {
  var rng = random.new(u64(seed) + 1)
  for id, recipe in copy plan.recipes {
    var limited = copy recipe
    for edit stage in limited.stages {
      // A limit needn't be in the chart's order.
      var suited = plan.vessels_of(stage.kind)
      rng.shuffle(edit suited)
      if rng.chance(0.4) { stage.limited_to = suited[..=rng.below(suited.size)] }
    }

    plan.revise_recipe(id, limited, List.filled_by(recipe.stages.size, i => some(Size(i))))
  }

  share = [0.0, 0.3, 0.7, 1.0][rng.below(4)]
  for id, batch in copy plan.batches {
    for index in 0..batch.route.size {
      if rng.chance(share) { plan.set_vessel(id, index, none) }
    }
  }
}

fn drawn_recipe(edit rng: Rng, tick: Int) -> Recipe {
  stages = List.filled_by([1, 2, 2, 3, 3, 4, max_stages][rng.below(7)], _ => Stage {
    name: "Stir",
    kind: Kind.all[rng.below(2)],
    work: (1 + rng.below(6)) * tick,
    hold_limit: if rng.chance(0.6) { rng.below(5) * tick } else { none },
    transfer: (1 + rng.below(9)) * tick,
  })

  Recipe { name: "Drawn", paint: :slate, stages }
}

// The same busy plans on every run, for a test to try as well as those that are generated for it.
pub fn fixed_draws() -> List<Draw> {
  List.filled_by(510, seed => Draw {
    seed: u32(seed),
    batches: 5 + seed % 8,
    has_choices: seed >= 300,
    has_outages: seed >= 450,
  })
}

// The stuck batches and then the overlong holds that the page lists. Tests judge a search by this,
// since its own ranking could be wrong.
pub fn losses(plan: Plan) -> (Int, Int) {
  outcome = Outcome(plan)
  (outcome.stalls.size, outcome.holdups.count(it => it.expiry is not none))
}

test "the fixed draws have every kind of trouble" {
  plans = fixed_draws().map(drawn_plan)
  outcomes = plans.map(plan => Outcome(plan))
  holdups = outcomes.flat_map(outcome => outcome.holdups)
  circles = outcomes.flat_map(outcome => outcome.circles)

  for pumps in 1..=4 {
    expect plans.any(plan => {
      plan.pumps == pumps and Outcome(plan).holdups.any(it => not it.pumpers.is_empty())
    })
  }

  expect holdups.any(it => it.holders.size > 1) and holdups.any(it => it.pumpers.size > 1)
  expect holdups.any(it => not it.holders.is_empty() and not it.pumpers.is_empty())
  expect holdups.any(it => it.to is none and it.holders.size > 1)
  expect holdups.any(it => it.to is not none and it.minutes() == it.hold_limit)
  expect holdups.any(it => it.expiry is not none and it.stage > 2)
  expect holdups.any(it => it.expiry is not none and it.wants.is_empty())
  expect circles.any(it => it.batches.size > 3 and not it.behind.is_empty())
  expect outcomes.any(outcome => outcome.circles.size > 1)

  expect holdups.any(it => it.wants.size > 1 and it.holders.size > it.wants.size)
  expect holdups.any(
    it => it.wants.size > 1 and not it.holders.is_empty() and not it.pumpers.is_empty()
  )
  expect outcomes.any(outcome => outcome.circles.any(circle => {
    circle.batches.any(batch => outcome.stalls[batch].holders.size > 1)
  }))

  expect plans.any(plan => {
    plan.vessels.count((_, it) => not it.in_service) > 1 and not Outcome(plan).circles.is_empty()
  })
}
