// Plans in which stages have a choice of vessels. Each plant has one pump.
import ./fixtures { blue, green, red }
import ./plan { Plan }
import ./recipe { Name, Recipe, Stage }
import ./trades { add, free, plant, stage }
import ./units { RecipeId, VesselId }

pub fn limit(edit plan: Plan, recipe: RecipeId, index: Int, vessels: List<VesselId>?) {
  var made = copy plan.recipes[recipe]
  made.stages[index].limited_to = vessels
  plan.revise_recipe(recipe, made, List.filled_by(made.stages.size, i => some(Size(i))))
}

pub const black = 1
pub const disperser_a = 1
pub const disperser_b = 3
pub const mill = 4

// Black is premixed in either disperser, ground in the mill, and rested in Tank 1.
pub fn mill_works() -> Plan {
  var plan = Plan()
  for _ in 0..2 { plan.add_vessel(:mixer) }
  names: List<(VesselId, Name)> = [
    (disperser_a, "Disperser A"),
    (disperser_b, "Disperser B"),
    (mill, "Mill"),
  ]
  for (id, name) in names { _ = plan.rename_vessel(id, name) }
  plan.add_recipe(Recipe {
    name: "Black",
    paint: :slate,
    stages: [
      Stage { ..stage("Premix", :mixer, 40, 10), limited_to: [disperser_a, disperser_b] },
      Stage { ..stage("Grind", :mixer, 60, 10), limited_to: [mill] },
      stage("Rest", :tank, 30, 10),
    ],
  })

  plan
}

pub fn black_on_disperser_b() -> Plan {
  var plan = mill_works()
  add(edit plan, black, "06:00", ["Disperser B"])
  plan
}

// The plant of the tickets' cases, with no batches.
pub fn works(mixers: Int, tanks: Int) -> Plan {
  var plan = plant(
    mixers,
    tanks,
    [stage("Mix", :mixer, 30, 10, keeps: 15), stage("Rest", :tank, 60, 10)],
    [stage("Soak", :tank, 40, 10), stage("Tint", :mixer, 20, 10)],
  )
  plan.add_recipe(Recipe { name: "Green", paint: :sage, stages: [stage("Stand", :tank, 120, 10)] })
  plan
}

// Three Reds share two mixers and two tanks, and are all first free. Rest is limited to those
// tanks.
pub fn twin_tanks() -> Plan {
  var plan = works(2, 2)
  limit(edit plan, red, 1, plan.vessels_of(:tank))
  for _ in 0..3 { add(edit plan, red, "06:00", [free, free]) }
  plan
}

pub fn vessel_id(plan: Plan, name: Str) -> VesselId {
  plan.vessel_named(name) else panic("there's no such vessel")
}

pub fn with_vessel_out(plan: Plan, name: Str) -> Plan {
  var next = copy plan
  next.set_in_service(vessel_id(plan, name), false)
  if next == plan { panic("that vessel can't be taken out") }
  next
}

// Three Reds share two mixers and three tanks, and are all first free. Rest is limited to those
// tanks.
pub fn triplet_tanks() -> Plan {
  var plan = works(2, 3)
  limit(edit plan, red, 1, plan.vessels_of(:tank))
  for _ in 0..3 { add(edit plan, red, "06:00", [free, free]) }
  plan
}

// Two Reds are pinned to the lower two of three mixers.
pub fn top_mixer_idle() -> Plan {
  var plan = works(3, 1)
  add(edit plan, red, "06:00", ["Mixer 2", "Tank 1"])
  add(edit plan, red, "08:00", ["Mixer 3", "Tank 1"])
  plan
}

// A Red and a Blue are all first free, and only get past each other by way of the second tank.
pub fn passing_place() -> Plan {
  var plan = works(1, 2)
  for recipe in [red, blue] { add(edit plan, recipe, "06:00", [free, free]) }
  plan
}

// B1 is mixed while B2 and B3 take the tanks, and all are first free. B3 is Blue or Green.
pub fn both_tanks_taken(third: RecipeId) -> Plan {
  var plan = works(1, 2)
  add(edit plan, red, "06:00", [free, free])
  add(edit plan, blue, "06:00", [free, free])
  add(edit plan, third, "06:10", [free])
  if third == blue { plan.set_vessel(3, 1, none) }
  plan
}

// B1 and B2 want each other's vessels. So do B3 and B4, but B3 would take B2's tank too.
pub fn two_pairs() -> Plan {
  var plan = works(2, 2)
  add(edit plan, red, "06:00", ["Mixer 1", "Tank 1"])
  add(edit plan, blue, "06:00", ["Tank 1", "Mixer 1"])
  add(edit plan, red, "06:00", ["Mixer 2", free])
  add(edit plan, blue, "06:00", ["Tank 2", "Mixer 2"])
  add(edit plan, red, "08:00", [free, free])
  plan
}

// B2 waits for B1's tank, which leaves the other for B3.
pub fn a_tank_left_for_red() -> Plan {
  var plan = works(1, 2)
  add(edit plan, green, "06:00", ["Tank 1"])
  add(edit plan, green, "06:10", ["Tank 1"])
  add(edit plan, red, "06:00", ["Mixer 1", "Tank 2"])
  plan
}

// Reds and Blues that are all first free.
pub fn all_free(mixers: Int, tanks: Int, batches: [(RecipeId, Str)]) -> Plan {
  var plan = works(mixers, tanks)
  for (recipe, time) in batches { add(edit plan, recipe, time, [free, free]) }
  plan
}
