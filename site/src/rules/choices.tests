// Plans in which stages have a choice of vessels. Each plant has one pump.
import ./fixtures { blue, green, red }
import ./plan { Plan }
import ./recipe { Recipe }
import ./trades { add, free, plant, stage }
import ./units { RecipeId }

fn works(mixers: Int, tanks: Int) -> Plan {
  var plan = plant(
    mixers,
    tanks,
    [stage("Mix", :mixer, 30, 10, keeps: 15), stage("Rest", :tank, 60, 10)],
    [stage("Soak", :tank, 40, 10), stage("Tint", :mixer, 20, 10)],
  )
  plan.add_recipe(Recipe { name: "Green", paint: :sage, stages: [stage("Stand", :tank, 120, 10)] })
  plan
}

// Three Reds share two mixers and two tanks, and are all first free.
pub fn twin_tanks() -> Plan {
  var plan = works(2, 2)
  for _ in 0..3 { add(edit plan, red, "06:00", [free, free]) }
  plan
}

// B1 is mixed while B2 and B3 take the tanks, and all are first free. B3 is Blue or Green.
pub fn both_tanks_taken(third: RecipeId) -> Plan {
  var plan = works(1, 2)
  add(edit plan, red, "06:00", [free, free])
  add(edit plan, blue, "06:00", [free, free])
  add(edit plan, third, "06:10", [free])
  if third == blue { plan.set_vessel(3, 1, none) }
  plan
}

// B1 and B2 want each other's vessels. So do B3 and B4, but B3 would take B2's tank too.
pub fn two_pairs() -> Plan {
  var plan = works(2, 2)
  add(edit plan, red, "06:00", ["Mixer 1", "Tank 1"])
  add(edit plan, blue, "06:00", ["Tank 1", "Mixer 1"])
  add(edit plan, red, "06:00", ["Mixer 2", free])
  add(edit plan, blue, "06:00", ["Tank 2", "Mixer 2"])
  add(edit plan, red, "08:00", [free, free])
  plan
}

// B2 waits for B1's tank, which leaves the other for B3.
pub fn a_tank_left_for_red() -> Plan {
  var plan = works(1, 2)
  add(edit plan, green, "06:00", ["Tank 1"])
  add(edit plan, green, "06:10", ["Tank 1"])
  add(edit plan, red, "06:00", ["Mixer 1", "Tank 2"])
  plan
}
