// Plans in which adding or moving one batch costs another. Each plant has one pump.
import ./clock
import ./fixtures { blue, red }
import ./plan { Plan }
import ./recipe { HoldLimit, Kind, Name, Recipe, Stage }
import ./units { Length, RecipeId, minutes_a_week }

fn stage(name: Name, kind: Kind, work: Length, transfer: Length, keeps: HoldLimit? = none) -> Stage {
  Stage { name, kind, work, hold_limit: keeps, transfer }
}

fn plant(mixers: Int, tanks: Int, red_stages: List<Stage>, blue_stages: List<Stage> = []) -> Plan {
  var plan = Plan()
  for _ in 1..mixers { plan.add_vessel(:mixer) }
  for _ in 1..tanks { plan.add_vessel(:tank) }
  plan.add_recipe(Recipe { name: "Red", paint: :oxide, stages: red_stages })
  if not blue_stages.is_empty() {
    plan.add_recipe(Recipe { name: "Blue", paint: :cobalt, stages: blue_stages })
  }

  plan
}

// The time is on day 1. Stages after the route's end get the first vessel of their kind.
fn add(edit plan: Plan, recipe: RecipeId, time: Str, route: [Str] = []) {
  id = plan.add_batch(recipe, 0) else panic("the chart is full")
  plan.set_due(id, clock.read(1, time) else panic("that isn't a time"))
  for index, name in route {
    vessel = plan.vessel_named(name) else panic("there's no such vessel")
    if not plan.set_vessel(id, index, vessel) { panic("that vessel doesn't suit") }
  }
}

// Only B3 is held too long, by 10 minutes. Another Red at 06:40 would save it, and spoil B1.
pub fn three_mixers() -> Plan {
  var plan = plant(
    3,
    1,
    [stage("Mix", :mixer, 50, 20, keeps: 30), stage("Thin", :mixer, 30, 10, keeps: 30)],
    [stage("Mix", :mixer, 80, 30, keeps: 10), stage("Rest", :tank, 50, 10)],
  )
  add(edit plan, red, "06:40", ["Mixer 2", "Mixer 3"])
  add(edit plan, blue, "06:30")
  add(edit plan, blue, "06:10")
  plan
}

// B1 is due at the last minute, and can't wait. A Blue beside it would have the pump first.
pub fn end_of_the_week() -> Plan {
  var plan = plant(1, 1, [stage("Mix", :mixer, 60, 10, keeps: 0)], [stage("Soak", :tank, 50, 30)])
  _ = plan.add_batch(red, minutes_a_week)
  plan
}
