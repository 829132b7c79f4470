// Taking a vessel out of service or removing it, and when that is allowed.
part of plan

pub fn Plan.is_last_of_its_kind(self, id: VesselId) -> Bool {
  not @vessels.any((other, vessel) => other != id and vessel.kind == @vessel(id).kind)
}

fn has_another(vessels: Map<VesselId, Vessel>, id: VesselId, stage: Stage) -> Bool {
  vessels.any((other, _) => other != id and can_do(vessels, other, stage))
}

// The stages that no other vessel can do, each with its recipe's name.
pub fn Plan.stages_needing(self, id: VesselId) -> List<(Name, Stage)> {
  claim result.is_empty() == every _, recipe in @recipes {
    every stage in recipe.stages { has_another(@vessels, id, stage) }
  }

  var found = List<(Name, Stage)>()
  for _, recipe in @recipes {
    invariant found.is_empty() == every other, done in @recipes {
      _rest.has(other) or every stage in done.stages { has_another(@vessels, id, stage) }
    }

    needing = recipe.stages.filter(stage => not has_another(@vessels, id, stage))
    found += needing.map(stage => (recipe.name, stage))
  }

  found
}

// Every stage of every recipe has some other vessel in service that can do it.
spec fn can_do_without(plan: Plan, id: VesselId) -> Bool {
  every _, recipe in plan.recipes {
    every stage in recipe.stages {
      any other, _ in plan.vessels { other != id and is_able(plan, other, stage) }
    }
  }
}

pub fn Plan.can_take_out(self, id: VesselId) -> Bool {
  claim result == can_do_without(self, id)

  @stages_needing(id).is_empty()
}

pub fn Plan.can_remove(self, id: VesselId) -> Bool {
  claim if @vessels.get(id) is some(vessel) {
    result
      == ((any other, twin in @vessels { other != id and twin.kind == vessel.kind })
        and can_do_without(self, id))
  }

  not @is_last_of_its_kind(id) and @can_take_out(id)
}

// The stages that were pinned to the vessel are first free, and nothing else has changed.
spec fn is_only_freed_from(vessel: VesselId, was: Batch, now: Batch) -> Bool {
  (now.recipe, now.due) == (was.recipe, was.due)
    and now.route.size == was.route.size
    and every i, planned in was.route {
      now.route[i] == (if planned == vessel { none } else { planned })
    }
}

// The stages that were pinned to a vessel that's taken out become first free. Nothing changes if
// some stage can't do without it.
pub fn Plan.set_in_service(edit self, id: VesselId, in_service: Bool) {
  claim identical(@recipes, old @recipes) and @pumps == old @pumps
  claim @vessels.keys() == old @vessels.keys() and @batches.keys() == old @batches.keys()
  claim every other, was in old @vessels {
    @vessels.get(other) is some(now)
      and (now.name, now.kind) == (was.name, was.kind)
      and now.in_service
        == (if other == id { in_service or not old @can_take_out(id) } else { was.in_service })
  }

  // No batch is put off, and no other pin changes.
  claim every other, was in old @batches {
    @batches.get(other) is some(now)
      and (if @is_out_of_service(id) { is_only_freed_from(id, was, now) } else { now == was })
  }

  if not in_service and not @can_take_out(id) { return }

  if edit @vessels.get(id) is some(vessel) { vessel.in_service = in_service }
  if not in_service { free_stages_from(edit @batches, id) }
}

fn free_stages_from(edit batches: Map<BatchId, Batch>, vessel: VesselId) {
  claim batches.keys() == old batches.keys()
  claim every id, was in old batches {
    batches.get(id) is some(now) and is_only_freed_from(vessel, was, now)
  }

  for _, edit batch in batches {
    batch.route = batch.route.map(pin => if pin == vessel { none } else { pin })
  }
}

// The stages that were pinned to it become first free. It leaves every limit too, since a later
// vessel may be given its id.
pub fn Plan.remove_vessel(edit self, id: VesselId) {
  claim if old @vessels.has(id) { @vessels.has(id) == not old @can_remove(id) }

  // No batch is lost or put off, and no other pin changes.
  claim if @vessels.has(id) {
    identical(self, old self)
  } else {
    every other, was in old @batches {
      @batches.get(other) is some(now) and is_only_freed_from(id, was, now)
    }
  }

  if not @can_remove(id) { return }

  @set_in_service(id, false)
  spec withdrawn = self
  @vessels.retain((other, _) => other != id)
  drop_from_limits(edit @recipes, id)
  proof removal_leaves_a_sound_plan(withdrawn, id, @vessels, @recipes)
}

fn drop_from_limits(edit recipes: Map<RecipeId, Recipe>, vessel: VesselId) {
  claim are_all_without(old recipes, recipes, vessel)

  for _, edit recipe in recipes {
    invariant every id, now in recipes {
      (old recipes).get(id) is some(was)
        and (if _rest.has(id) { now == was } else { is_without(was, now, vessel) })
    }

    invariant every id, _ in old recipes { recipes.has(id) }

    recipe = without_vessel(recipe, vessel)
  }
}

fn without_vessel(recipe: Recipe, id: VesselId) -> Recipe {
  claim is_without(recipe, result, id)

  stages = recipe.stages.map(stage => Stage {
    ..stage,
    limited_to: stage.limited_to.map(limit => limit.filter(other => other != id)),
  })

  Recipe { ..recipe, stages }
}
