// What adding or removing a vessel does to a recipe's limits.
part of plan

spec fn is_opened(was: Recipe, now: Recipe, id: VesselId, kind: Kind) -> Bool {
  now.stages.size == was.stages.size and every i, stage in now.stages {
    stage.kind == was.stages[i].kind and match was.stages[i].limited_to {
      some(limit) if stage.kind == kind => stage.limited_to is some(wider) and wider == limit + [id]
      else => stage.limited_to == was.stages[i].limited_to
    }
  }
}

spec fn is_without(was: Recipe, now: Recipe, id: VesselId) -> Bool {
  now.stages.size == was.stages.size and every i, stage in now.stages {
    stage.kind == was.stages[i].kind and match was.stages[i].limited_to {
      some(limit) => stage.limited_to is some(rest)
        and every other: VesselId { rest.has(other) == (other != id and limit.has(other)) }
      none => stage.limited_to is none
    }
  }
}

spec fn are_all_without(
  before: Map<RecipeId, Recipe>,
  after: Map<RecipeId, Recipe>,
  id: VesselId,
) -> Bool {
  (every key, _ in before { after.has(key) })
    and every key, now in after { before.get(key) is some(was) and is_without(was, now, id) }
}

// A vessel that's out of service can leave the plant and its limits, and Plan's claims still hold.
proof fn removal_leaves_a_sound_plan(
  plan: Plan,
  id: VesselId,
  vessels: Map<VesselId, Vessel>,
  recipes: Map<RecipeId, Recipe>,
) {
  require plan.vessels.get(id)?.in_service == false and are_all_without(plan.recipes, recipes, id)
  require every other, vessel in plan.vessels { other == id or vessels.get(other) == vessel }
  claim every _, recipe in recipes {
    has_sound_limits(recipe, vessels) and can_be_made(recipe, vessels)
  }

  claim every _, batch in plan.batches {
    recipes.get(batch.recipe) is some(made) and suits(batch.route, made.stages, vessels)
  }

  prove every key, now in recipes {
    has_sound_limits(now, vessels) and can_be_made(now, vessels)
  } by {
    limits_stay_sound(id, plan.recipes[key], now, plan.vessels, vessels)
  }

  prove every _, batch in plan.batches {
    recipes.get(batch.recipe) is some(made) and suits(batch.route, made.stages, vessels)
  } by {
    (was, now) = (plan.recipes[batch.recipe], recipes[batch.recipe])
    no_pin_is_lost(id, batch.route, was, now, plan.vessels, vessels)
  }
}

proof fn no_pin_is_lost(
  id: VesselId,
  route: [VesselId?],
  was: Recipe,
  now: Recipe,
  before: Map<VesselId, Vessel>,
  after: Map<VesselId, Vessel>,
) {
  require suits(route, was.stages, before) and is_without(was, now, id)
  require before.get(id)?.in_service == false
    and every other, vessel in before { other == id or after.get(other) == vessel }
  claim suits(route, now.stages, after)
}

proof fn limits_stay_sound(
  id: VesselId,
  was: Recipe,
  now: Recipe,
  before: Map<VesselId, Vessel>,
  after: Map<VesselId, Vessel>,
) {
  require has_sound_limits(was, before) and is_without(was, now, id)
  require every stage in was.stages { has_another(before, id, stage) }
  require every other, vessel in before { other == id or after.get(other) == vessel }
  claim has_sound_limits(now, after)
  claim can_be_made(now, after)
}
