// Adding, moving and removing batches.
part of plan

// Each stage is pinned to the first vessel that can do it. Returns none if the chart is full.
pub fn Plan.add_batch(edit self, recipe: RecipeId, due: Due) -> BatchId? {
  claim every id, batch in old @batches { @batches.get(id) == batch }
  claim (result is none) == (old @batches.size == max_batches or not @recipes.has(recipe))
  claim if result is some(id) {
    not old @batches.has(id)
      and @batches.get(id) is some(it)
      and (it.recipe, it.due) == (recipe, due)
  }

  if @batches.size == max_batches { return none }

  made = try @recipes.get(recipe)
  route = made.stages.map(stage => some(@vessels_for(stage)[0]))
  id = unused_id(@batches)
  @batches[id] = Batch { recipe, due, route }
  id
}

pub fn Plan.remove_batch(edit self, id: BatchId) {
  claim not @batches.has(id)
  claim every other, was in old @batches { other == id or @batches.get(other) == was }

  @batches.retain((other, _) => other != id)
}

pub fn Plan.clear_batches(edit self) { @batches = Map() }

// A time that's outside the week goes to its nearer end.
pub fn Plan.set_due(edit self, id: BatchId, due: Int) {
  claim every other, was in old @batches {
    @batches.get(other) is some(now)
      and now.recipe == was.recipe
      and now.route == was.route
      and now.due == (if other == id { max(0, min(due, minutes_a_week)) } else { was.due })
  }

  if edit @batches.get(id) is some(batch) { batch.due = due.clamp(0, minutes_a_week) }
}

// Pins a stage, or with none makes it first free. Returns false, and changes nothing, if the vessel
// can't do it.
pub fn Plan.set_vessel(edit self, id: BatchId, stage: Int, vessel: VesselId?) -> ignorable Bool {
  claim if not result { identical(self, old self) }
  claim every other, was in old @batches {
    @batches.get(other) is some(now)
      and (now.recipe, now.due) == (was.recipe, was.due)
      and every i, planned in was.route {
        now.route.get(i)
          == some(if result and (other, i) == (id, stage) { vessel } else { planned })
      }
  }

  needed = @recipe_of(id).stages[stage]
  if vessel is some(pin) and not can_do(@vessels, pin, needed) { return false }

  if edit @batches.get(id) is some(batch) { batch.route[stage] = vessel }
  true
}

pub fn Plan.free_every_stage(edit self) {
  claim every id, was in old @batches {
    @batches.get(id) is some(now)
      and (now.recipe, now.due) == (was.recipe, was.due)
      and every planned in now.route { planned is none }
  }

  for _, edit batch in @batches { batch.route = List.filled(batch.route.size, none) }
}

pub fn Plan.with_vessel(self, id: BatchId, stage: Int, vessel: VesselId?) -> Plan {
  var plan = copy self
  plan.set_vessel(id, stage, vessel)
  plan
}
