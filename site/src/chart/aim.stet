// What letting go of a drag would do.
import ../report/words
import ../rules/placing
import ../rules/plan { Plan, max_batches }
import ../rules/recipe { Stage }
import ../rules/units { BatchId, Minute, RecipeId, VesselId }

pub const snap_minutes = 5

// `grabbed_at` is where the stage was picked up.
pub type Grip = recipe(RecipeId) | stage(batch: BatchId, stage: Int, grabbed_at: Spot)

// `vessel` is none over the lanes of the pumps and the queue.
pub data Spot { minute: Minute, vessel: VesselId? }

pub type Aim = outside | refused(Text) | lands(placing.Placed)

pub fn aim(plan: Plan, grip: Grip, spot: Spot) -> Aim {
  match grip {
    :recipe(recipe) => aim_recipe(plan, recipe, spot)
    :stage(batch, stage, grabbed_at) => aim_stage(plan, batch, stage, grabbed_at, spot)
  }
}

fn aim_recipe(plan: Plan, recipe: RecipeId, spot: Spot) -> Aim {
  made = plan.recipes.get(recipe) else return :outside
  if plan.batches.size == max_batches { return refuse(plan, spot, chart_is_full) }

  if spot.vessel is not none
      and placing.place(plan, recipe, snap(spot.minute), spot.vessel) is some(placed) {
    return :lands(placed)
  }

  refuse(plan, spot, needs(plan, made.stages[0]))
}

fn aim_stage(plan: Plan, batch: BatchId, stage: Int, from: Spot, to: Spot) -> Aim {
  if not plan.batches.has(batch) { return :outside }
  needed = plan.recipe_of(batch).stages.get(stage) else return :outside

  var next = copy plan
  stays_free = plan.is_first_free(batch, stage) and to.vessel == from.vessel
  if not stays_free and to.vessel is some(id) and not next.set_vessel(batch, stage, id) {
    return refuse(plan, to, needs(plan, needed))
  }

  next.set_due(batch, plan.batch(batch).due + snap(to.minute - from.minute))
  :lands(placing.Placed { plan: next, batch })
}

pub const chart_is_full: Text = "The chart is full, at {max_batches} batches."

fn refuse(plan: Plan, spot: Spot, reason: Str) -> Aim {
  if spot.vessel is some(id) and plan.is_out_of_service(id) {
    :refused("{plan.vessel(id).name} is out of service. {reason}")
  } else {
    :refused(reason)
  }
}

fn needs(plan: Plan, stage: Stage) -> Text {
  able = words.vessel_choice(plan, plan.vessels_for(stage))
  if stage.limited_to is none {
    "{stage.name} needs a {stage.kind.name}: {able}."
  } else {
    "{stage.name} is limited to {able}."
  }
}

fn snap(minutes: Int) -> Int {
  (minutes + snap_minutes / 2).floor_div(snap_minutes) * snap_minutes
}

expect [-3, -2, 2, 3].map(snap) == [-5, 0, 0, 5]
