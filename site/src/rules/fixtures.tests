// Small plans for tests, whose times are easy to work out by hand.
import ./plan { Due, Plan }
import ./recipe { Kind, Recipe, Stage }
import ./units { RecipeId, VesselId }

pub const mixer_1 = 1
pub const tank_1 = 2
pub const mixer_2 = 3

// Red is mixed for 30 minutes, keeps for 20, and rests in a tank for 60.
pub const red = 1

// Blue soaks in a tank for 40 minutes, and is tinted in a mixer for 20.
pub const blue = 2

// Green spends 30 minutes in one mixer, and 30 in another.
pub const green = 3

// Two mixers, a tank and a pump, with a batch for each recipe, time and route. Every transfer takes
// 10 minutes.
pub fn plan_with(batches: [(RecipeId, Due, List<VesselId>)]) -> Plan {
  mix = Stage { name: "Mix", kind: :mixer, work: 30, hold_limit: none, transfer: 10 }
  rest = Stage { ..mix, name: "Rest", kind: :tank, work: 60 }
  soak = Stage { ..rest, name: "Soak", work: 40 }
  tint = Stage { ..mix, name: "Tint", work: 20 }

  var plan = Plan()
  plan.add_vessel(:mixer)
  plan.add_recipe(Recipe {
    name: "Red",
    paint: :oxide,
    stages: [Stage { ..mix, hold_limit: 20 }, rest],
  })

  plan.add_recipe(Recipe { name: "Blue", paint: :cobalt, stages: [soak, tint] })
  plan.add_recipe(Recipe {
    name: "Green",
    paint: :sage,
    stages: [mix, Stage { ..mix, name: "Thin" }],
  })

  for (recipe, due, route) in batches {
    id = plan.add_batch(recipe, due) else panic("the chart is full")
    for stage, vessel in route {
      if not plan.set_vessel(id, stage, vessel) { panic("that vessel doesn't suit") }
    }
  }

  plan
}

// B1 has the tank from minute 30 to 110, so B2 is blocked in its mixer from 30 to 110, and B3 can't
// start in that mixer until 120. B3 is then blocked from 150 to 190, and is canned by 270.
pub fn queue_for_the_tank() -> Plan {
  plan_with([
    (red, 0, [mixer_1, tank_1]),
    (red, 0, [mixer_2, tank_1]),
    (red, 60, [mixer_2, tank_1]),
  ])
}

// B1, B2 and B3 each want the next one's vessel from minute 45, and B4 never starts.
pub fn circle_of_three() -> Plan {
  plan_with([
    (red, 0, [mixer_1, tank_1]),
    (blue, 5, [tank_1, mixer_2]),
    (green, 10, [mixer_2, mixer_1]),
    (green, 60, [mixer_2, mixer_2]),
  ])
}

// B1 to B15 go through the tank, 20 minutes apart, into a mixer each. Each then wants the next
// one's mixer, the last of them from minute 600. B16 is left in the tank, and B17 never starts.
pub fn circle_of_fifteen() -> Plan {
  var plan = Plan()
  for _ in 1..15 { plan.add_vessel(:mixer) }
  soak = Stage { name: "Soak", kind: :tank, work: 10, hold_limit: none, transfer: 10 }
  mix = Stage { ..soak, name: "Mix", kind: :mixer, work: 300 }
  recipe = plan.add_recipe(Recipe { name: "Round", paint: :rose, stages: [soak, mix, mix] })

  mixers = plan.vessels_of(:mixer)
  for count in 0..17 {
    id = plan.add_batch(recipe, 0) else panic("the chart is full")
    plan.set_vessel(id, 1, mixers[count % 15])
    plan.set_vessel(id, 2, mixers[(count + 1) % 15])
  }

  plan
}

// As many batches and stages as there can be, with room for one more vessel. Every route runs the
// same way through the plant, so nothing gets stuck.
pub fn largest_plan() -> Plan {
  var plan = Plan()
  for count in 0..13 { plan.add_vessel(Kind.all[count % 2]) }
  stages = List.filled_by(8, i => Stage {
    name: "Stage {i + 1}",
    kind: Kind.all[i % 2],
    work: 40 + i * 15,
    hold_limit: 60,
    transfer: 10,
  })

  recipe = plan.add_recipe(Recipe { name: "Long", paint: :violet, stages })

  for count in 0..40 {
    id = plan.add_batch(recipe, count * 100) else panic("the chart is full")
    for index, stage in stages {
      choices = plan.vessels_of(stage.kind)
      plan.set_vessel(id, index, choices[min(index / 2 * 2 + count % 2, choices.size - 1)])
    }
  }

  plan
}
