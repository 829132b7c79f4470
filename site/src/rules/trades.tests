// Plans in which adding or moving one batch costs another. Each plant has one pump.
import ./clock
import ./fixtures { blue, red }
import ./plan { Plan }
import ./recipe { HoldLimit, Kind, Name, Recipe, Stage }
import ./units { Length, RecipeId, minutes_a_week }

pub fn stage(
  name: Name,
  kind: Kind,
  work: Length,
  transfer: Length,
  keeps: HoldLimit? = none,
) -> Stage {
  Stage { name, kind, work, hold_limit: keeps, transfer }
}

pub fn plant(
  mixers: Int,
  tanks: Int,
  red_stages: List<Stage>,
  blue_stages: List<Stage> = [],
) -> Plan {
  var plan = Plan()
  for _ in 1..mixers { plan.add_vessel(:mixer) }
  for _ in 1..tanks { plan.add_vessel(:tank) }
  plan.add_recipe(Recipe { name: "Red", paint: :oxide, stages: red_stages })
  if not blue_stages.is_empty() {
    plan.add_recipe(Recipe { name: "Blue", paint: :cobalt, stages: blue_stages })
  }

  plan
}

pub const free = "first free"

// The time is on day 1. Stages after the route's end get the first vessel that can do them.
pub fn add(edit plan: Plan, recipe: RecipeId, time: Str, route: [Str] = []) {
  id = plan.add_batch(recipe, 0) else panic("the chart is full")
  plan.set_due(id, clock.read(1, time) else panic("that isn't a time"))
  for index, name in route {
    vessel = plan.vessel_named(name)
    if vessel is none and name != free { panic("there's no such vessel") }
    if not plan.set_vessel(id, index, vessel) { panic("that vessel doesn't suit") }
  }
}

// Only B3 is held too long, by 10 minutes. Another Red at 06:40 would save it, and spoil B1.
pub fn three_mixers() -> Plan {
  var plan = plant(
    3,
    1,
    [stage("Mix", :mixer, 50, 20, keeps: 30), stage("Thin", :mixer, 30, 10, keeps: 30)],
    [stage("Mix", :mixer, 80, 30, keeps: 10), stage("Rest", :tank, 50, 10)],
  )
  add(edit plan, red, "06:40", ["Mixer 2", "Mixer 3"])
  add(edit plan, blue, "06:30")
  add(edit plan, blue, "06:10")
  plan
}

// B1 is due at the last minute, and can't wait. A Blue beside it would have the pump first.
pub fn end_of_the_week() -> Plan {
  var plan = plant(1, 1, [stage("Mix", :mixer, 60, 10, keeps: 0)], [stage("Soak", :tank, 50, 30)])
  _ = plan.add_batch(red, minutes_a_week)
  plan
}

// A second tank lets B1 start on time, and it then waits for the pump.
pub fn soak_behind_a_rest() -> Plan {
  var plan = plant(
    2,
    1,
    [stage("Soak", :tank, 50, 20, keeps: 10)],
    [stage("Mix", :mixer, 60, 30, keeps: 20), stage("Rest", :tank, 90, 20)],
  )
  add(edit plan, red, "06:30")
  add(edit plan, blue, "06:10", ["Mixer 2"])
  plan
}

// B3 and B2 are both held too long. Putting off B3 lets B2 start sooner, and so wait longer.
pub fn three_reds() -> Plan {
  var plan = plant(2, 1, [stage("Mix", :mixer, 10, 30, keeps: 30), stage("Rest", :tank, 60, 10)])
  add(edit plan, red, "06:20", ["Mixer 1"])
  add(edit plan, red, "06:30", ["Mixer 2"])
  add(edit plan, red, "06:20", ["Mixer 2"])
  plan
}

// B1 and B2 are in a circle, and B3 never starts.
pub fn all_three_stuck() -> Plan {
  var plan = plant(
    1,
    1,
    [
      stage("Mix", :mixer, 70, 30, keeps: 0),
      stage("Rest", :tank, 50, 20),
      stage("Tint", :mixer, 90, 20),
    ],
    [stage("Mix", :mixer, 10, 10, keeps: 0), stage("Rest", :tank, 70, 20)],
  )
  for recipe in [red, blue, blue] { add(edit plan, recipe, "06:20") }
  plan
}

// B1 and B2 go opposite ways, three hours apart.
pub fn opposite_ways() -> Plan {
  var plan = plant(
    1,
    1,
    [stage("Mix", :mixer, 30, 10), stage("Rest", :tank, 60, 10)],
    [stage("Soak", :tank, 40, 10), stage("Tint", :mixer, 20, 10)],
  )
  add(edit plan, red, "06:00")
  add(edit plan, blue, "09:00")
  plan
}
