// Taking a vessel out of service or removing it, and when that is allowed.
part of plan

pub fn Plan.is_last_of_its_kind(self, id: VesselId) -> Bool {
  not @vessels.any((other, vessel) => other != id and vessel.kind == @vessel(id).kind)
}

fn has_another(vessels: Map<VesselId, Vessel>, id: VesselId, stage: Stage) -> Bool {
  vessels.any((other, _) => other != id and can_do(vessels, other, stage))
}

// The stages that no other vessel can do, each with its recipe's name.
pub fn Plan.stages_needing(self, id: VesselId) -> List<(Name, Stage)> {
  claim result.is_empty() == every _, recipe in @recipes {
    every stage in recipe.stages { has_another(@vessels, id, stage) }
  }

  var found = List<(Name, Stage)>()
  for _, recipe in @recipes {
    invariant found.is_empty() == every other, done in @recipes {
      _rest.has(other) or every stage in done.stages { has_another(@vessels, id, stage) }
    }

    needing = recipe.stages.filter(stage => not has_another(@vessels, id, stage))
    found += needing.map(stage => (recipe.name, stage))
  }

  found
}

pub fn Plan.can_take_out(self, id: VesselId) -> Bool {
  claim result == every _, recipe in @recipes {
    every stage in recipe.stages {
      any other, _ in @vessels { other != id and is_able(self, other, stage) }
    }
  }

  @stages_needing(id).is_empty()
}

pub fn Plan.can_remove(self, id: VesselId) -> Bool {
  claim if @vessels.get(id) is some(vessel) {
    result
      == ((any other, twin in @vessels { other != id and twin.kind == vessel.kind })
        and every _, recipe in @recipes {
          every stage in recipe.stages {
            any other, _ in @vessels { other != id and is_able(self, other, stage) }
          }
        })
  }

  not @is_last_of_its_kind(id) and @can_take_out(id)
}

fn without_vessel(recipe: Recipe, id: VesselId) -> Recipe {
  claim is_without(recipe, result, id)

  stages = recipe.stages.map(stage => Stage {
    ..stage,
    limited_to: stage.limited_to.map(limit => limit.filter(other => other != id)),
  })

  Recipe { ..recipe, stages }
}

spec fn is_only_moved_from(vessel: VesselId, was: Batch, now: Batch) -> Bool {
  (now.recipe, now.due) == (was.recipe, was.due)
    and now.route.size == was.route.size
    and every i, planned in was.route {
      now.route[i] == (if planned == vessel { none } else { planned })
    }
}

// The stages that were pinned to a vessel that's taken out become first free. Nothing changes if
// some stage can't do without it.
pub fn Plan.set_in_service(edit self, id: VesselId, in_service: Bool) {
  claim identical(@recipes, old @recipes) and @pumps == old @pumps
  claim @vessels.keys() == old @vessels.keys() and @batches.keys() == old @batches.keys()
  claim every other, was in old @vessels {
    @vessels.get(other) is some(now)
      and (now.name, now.kind) == (was.name, was.kind)
      and now.in_service
        == (if other == id { in_service or not old @can_take_out(id) } else { was.in_service })
  }

  // No batch is put off, and no other vessel's stage moves.
  claim every other, was in old @batches {
    @batches.get(other) is some(now)
      and (if @is_out_of_service(id) { is_only_moved_from(id, was, now) } else { now == was })
  }

  if not in_service and not @can_take_out(id) { return }

  if edit @vessels.get(id) is some(vessel) { vessel.in_service = in_service }
  if in_service { return }

  prove every _, was in old @batches {
    @recipes.get(was.recipe) is some(made)
      and made.stages.size == was.route.size
      and every i, planned in was.route {
        if planned is some(pin) { (pin != id) == can_do(@vessels, pin, made.stages[i]) }
      }
  }

  for _, edit batch in @batches {
    invariant every other, it in @batches {
      @recipes.get(it.recipe) is some(recipe)
        and (_rest.has(other) or suits(it.route, recipe.stages, @vessels))
    }

    invariant every other, _ in @batches { (old @batches).has(other) }
    invariant every other, was in old @batches {
      @batches.get(other) is some(now)
        and (if _rest.has(other) { now == was } else { is_only_moved_from(id, was, now) })
    }

    made = @recipes.get(batch.recipe) else panic("there's no such recipe")
    prove made.stages.size == batch.route.size and every i, planned in batch.route {
      if planned is some(pin) { (pin != id) == can_do(@vessels, pin, made.stages[i]) }
    }

    batch.route = fit_route(made.stages, batch.route, @vessels)
  }
}

// The stages that were pinned to it become first free. It leaves every limit too, since a later
// vessel may be given its id.
pub fn Plan.remove_vessel(edit self, id: VesselId) {
  claim if old @vessels.has(id) { @vessels.has(id) == not old @can_remove(id) }

  // No batch is lost or put off, and no other vessel's stage moves.
  claim if @vessels.has(id) {
    identical(self, old self)
  } else {
    every other, was in old @batches {
      @batches.get(other) is some(now) and is_only_moved_from(id, was, now)
    }
  }

  if not @can_remove(id) { return }

  @set_in_service(id, false)
  prove @vessels.get(id)?.in_service == false
  spec emptied = @vessels
  @vessels.retain((other, _) => other != id)
  for _, edit recipe in @recipes {
    invariant every other, now in @recipes {
      (old @recipes).get(other) is some(was)
        and (if _rest.has(other) { now == was } else { is_without(was, now, id) })
    }

    invariant every other, _ in old @recipes { @recipes.has(other) }

    recipe = without_vessel(recipe, id)
  }

  prove every other, now in @recipes {
    has_sound_limits(now, @vessels) and can_be_made(now, @vessels)
  } by {
    limits_stay_sound(id, (old @recipes)[other], now, old @vessels, @vessels)
  }

  prove every _, batch in @batches {
    @recipes.get(batch.recipe) is some(made) and suits(batch.route, made.stages, @vessels)
  } by {
    no_pin_is_lost(
      id,
      batch.route,
      (old @recipes)[batch.recipe],
      @recipes[batch.recipe],
      emptied,
      @vessels,
    )
  }
}
