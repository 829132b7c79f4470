// Adding and renaming vessels, and setting the number of pumps.
part of plan

pub fn Plan.set_pumps(edit self, pumps: Pumps) { @pumps = pumps }

fn Plan.unused_name(self, kind: Kind) -> Name {
  var number = 1
  while @vessel_named("{kind.label} {number}") is not none { number += 1 }
  "{kind.label} {number}"
}

// Returns none if the plant is full.
pub fn Plan.add_vessel(edit self, kind: Kind) -> ignorable VesselId? {
  if @vessels.size == max_vessels { return none }

  id = unused_id(@vessels)
  @vessels[id] = Vessel { name: @unused_name(kind), kind }
  id
}

// Adds a vessel that can do every stage of its kind, and so joins those stages' limits.
pub fn Plan.add_all_purpose_vessel(edit self, kind: Kind) -> VesselId? {
  claim identical(@batches, old @batches)
  claim if result is some(id) {
    every _, recipe in @recipes {
      every stage in recipe.stages { can_do(@vessels, id, stage) == (stage.kind == kind) }
    }
  }

  id = try @add_vessel(kind)
  spec before = @recipes
  for _, edit recipe in @recipes {
    invariant every other, now in @recipes {
      before.get(other) is some(was)
        and (if _rest.has(other) { now == was } else { is_opened(was, now, id, kind) })
    }

    invariant every other, _ in before { @recipes.has(other) }

    recipe = open_to_vessel(recipe, id, kind)
  }

  id
}

fn open_to_vessel(recipe: Recipe, id: VesselId, kind: Kind) -> Recipe {
  claim is_opened(recipe, result, id, kind)

  stages = recipe.stages.map(stage => Stage {
    ..stage,
    limited_to: stage.limited_to.map(limit => if stage.kind == kind {
      limit + [id]
    } else {
      limit
    }),
  })

  Recipe { ..recipe, stages }
}

// Returns false if another vessel has that name, since reports couldn't tell the two apart.
pub fn Plan.rename_vessel(edit self, id: VesselId, name: Name) -> Bool {
  if @vessel_named(name) is some(other) and other != id { return false }

  @vessels[id] = Vessel { ..@vessel(id), name }
  true
}
