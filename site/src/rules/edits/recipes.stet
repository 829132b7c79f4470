// Adding, revising and removing recipes.
part of plan

pub fn Plan.add_recipe(edit self, take recipe: Recipe) -> ignorable RecipeId {
  require has_sound_limits(recipe, @vessels) and can_be_made(recipe, @vessels)

  id = unused_id(@recipes)
  @recipes[id] = recipe
  id
}

// A route for these stages, which has the wanted vessel wherever that can do it, and is otherwise
// first free.
fn fit_route(
  stages: [Stage],
  wanted: [VesselId?],
  vessels: Map<VesselId, Vessel>,
) -> List<VesselId?> {
  claim suits(result, stages, vessels)
  claim every i, stage in stages {
    if (wanted.get(i) else none) is some(id) and can_do(vessels, id, stage) {
      result[i] == id
    } else {
      result[i] is none
    }
  }

  List.filled_by(stages.size, i => {
    if (wanted.get(i) else none) is some(id) and can_do(vessels, id, stages[i]) {
      some(id)
    } else {
      none
    }
  })
}

// `origins` has the place that each stage had in the old recipe, so that batches keep their vessels
// when stages are added, removed or reordered.
pub fn Plan.revise_recipe(edit self, id: RecipeId, take recipe: Recipe, origins: [Size?]) {
  require has_sound_limits(recipe, @vessels) and can_be_made(recipe, @vessels)
  claim @recipes.get(id) == recipe
  claim every other, was in old @recipes { other == id or @recipes.get(other) == was }
  claim every other, was in old @batches {
    @batches.get(other) is some(now)
      and (now.recipe, now.due) == (was.recipe, was.due)
      and (was.recipe == id or now.route == was.route)
  }

  for _, edit batch in @batches {
    if batch.recipe != id { continue }
    kept = origins.map(origin => try batch.route.get(try origin))
    batch.route = fit_route(recipe.stages, kept, @vessels)
  }

  @recipes[id] = recipe
}

// Its batches go with it.
pub fn Plan.remove_recipe(edit self, id: RecipeId) {
  claim not @recipes.has(id)
  claim every other, was in old @recipes { other == id or @recipes.get(other) == was }
  claim every other, was in old @batches { was.recipe == id or @batches.get(other) == was }

  @batches.retain((_, batch) => batch.recipe != id)
  @recipes.retain((other, _) => other != id)
}
