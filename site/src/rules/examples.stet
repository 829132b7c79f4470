// Plans to start from. Each shows one thing that goes wrong in a plant with nowhere to wait.
import ./plan { Due, Plan }
import ./recipe { HoldLimit, Kind, Name, Recipe, Stage }
import ./units { Length, RecipeId }

pub table Example | title: Str {
  busy_day        | "A busy day"
  trade           | "Two vessels try to trade"
  circle          | "Three in a circle"
  one_pump        | "One pump for everything"
  one_mill        | "Two dispersers and a mill"
}

// The recipes' ids, in the order that `plant` adds them.
const primer = 1
const enamel = 2
const emulsion = 3
const epoxy = 4

pub fn Example.plan(self) -> Plan {
  match self {
    :busy_day => plant(3, 2, [
      (primer, 0, [1, 2, 1]),
      (emulsion, 0, [3, 2]),
      (enamel, 90, [3, 1, 2]),
      (emulsion, 90, [1, 2]),
      (primer, 200, [1, 3, 2]),
      (emulsion, 370, [1, 1]),
      (epoxy, 380, [1, 1]),
    ])
    :trade => plant(1, 1, [(emulsion, 0, [1, 1]), (epoxy, 30, [1, 1])])
    :circle => plant(2, 1, [
      (primer, 0, [1, 2, 1]),
      (emulsion, 30, [2, 1]),
      (epoxy, 45, [1, 1]),
      (enamel, 120, [2, 1, 1]),
    ])
    :one_pump => plant(3, 3, [
      (emulsion, 0, [1, 1]), (emulsion, 0, [2, 2]), (emulsion, 0, [3, 3]),
      (enamel, 100, [1, 1, 1]), (enamel, 125, [2, 2, 2]), (enamel, 150, [3, 3, 3]),
    ])
    :one_mill => mill_works()
  }
}

// Every stage is first free, but only the mill can grind, so the premixes queue for it.
fn mill_works() -> Plan {
  var plan = empty_plant(3, 2)
  mixers = plan.vessels_of(:mixer)
  names: List<Name> = ["Disperser A", "Disperser B", "Bead mill"]
  for index, name in names { _ = plan.rename_vessel(mixers[index], name) }

  (dispersers, mill) = (mixers[..2], mixers[2..])

  // allow(slow-guard): the example's limits are short.
  gloss = plan.add_recipe(Recipe {
    name: "Violet gloss",
    paint: :violet,
    stages: [
      Stage { ..stage("Premix", :mixer, 40, keeps: 45), limited_to: dispersers },
      Stage { ..stage("Grind", :mixer, 70), limited_to: mill },
      stage("Let down", :tank, 60),
    ],
  })

  // allow(slow-guard): the example's plant is small.
  matt = plan.add_recipe(Recipe {
    name: "Ivory matt",
    paint: :ivory,
    stages: [
      Stage { ..stage("Disperse", :mixer, 50, keeps: 90), limited_to: dispersers },
      stage("Deaerate", :tank, 110),
    ],
  })

  batches: List<(RecipeId, Due)> = [(gloss, 0), (gloss, 10), (matt, 30), (matt, 120), (gloss, 210)]
  for (recipe, due) in batches { _ = plan.add_batch(recipe, due) }
  plan.free_every_stage()
  plan
}

fn empty_plant(mixers: Int, tanks: Int) -> Plan {
  var plan = Plan()
  for _ in 1..mixers { plan.add_vessel(:mixer) }
  for _ in 1..tanks { plan.add_vessel(:tank) }
  plan
}

// A route here counts from 1 among the vessels of each stage's kind, as their names do.
fn plant(mixers: Int, tanks: Int, batches: [(RecipeId, Due, List<Int>)]) -> Plan {
  var plan = empty_plant(mixers, tanks)
  for recipe in recipes() { plan.add_recipe(recipe) }

  for (recipe, due, route) in batches {
    id = plan.add_batch(recipe, due) else panic("an example has too many batches")
    for index, needed in copy plan.recipe_of(id).stages {
      plan.set_vessel(id, index, plan.vessels_of(needed.kind)[route[index] - 1])
    }
  }

  plan
}

fn stage(
  name: Name,
  kind: Kind,
  work: Length,
  keeps: HoldLimit? = none,
  transfer: Length = 15,
) -> Stage {
  Stage { name, kind, work, hold_limit: keeps, transfer }
}

fn recipes() -> List<Recipe> {
  [
    Recipe {
      name: "Oxide primer",
      paint: :oxide,
      stages: [
        stage("Disperse", :mixer, 70, keeps: 45),
        stage("Let down", :mixer, 55, keeps: 90),
        stage("Lab check", :tank, 60, transfer: 20),
      ],
    },
    Recipe {
      name: "Cobalt enamel",
      paint: :cobalt,
      stages: [
        stage("Grind", :mixer, 90, keeps: 30),
        stage("Rest", :tank, 50, keeps: 120),
        stage("Tint", :mixer, 45, transfer: 20),
      ],
    },
    Recipe {
      name: "Sage emulsion",
      paint: :sage,
      stages: [
        stage("Blend", :mixer, 55, keeps: 60, transfer: 20),
        stage("Deaerate", :tank, 90, transfer: 25),
      ],
    },
    Recipe {
      name: "Ochre epoxy",
      paint: :ochre,
      stages: [stage("Warm", :tank, 60), stage("Pigment", :mixer, 60, keeps: 30, transfer: 20)],
    },
  ]
}
