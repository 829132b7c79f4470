// Chooses vessels and times for a new batch.
import ./harm { harms }
import ./outcome { Outcome, Totals }
import ./plan { Plan }
import ./promises { is_harmed }
import ./steering { Steering, best_of }
import ./units { BatchId, Minute, RecipeId, VesselId }

pub data Placed { plan: Plan, batch: BatchId }

// Each stage in turn takes the vessel that causes least trouble. Returns none if the chart is full,
// or if `first_vessel` can't do the first stage.
pub fn place(plan: Plan, recipe: RecipeId, due: Minute, first_vessel: VesselId?) -> Placed? {
  var next = copy plan
  batch = try next.add_batch(recipe, 0)
  next.set_due(batch, due)
  if first_vessel is some(vessel) and not next.set_vessel(batch, 0, vessel) { return none }

  first_stage = if first_vessel is none { 0 } else { 1 }
  Placed { plan: best_of(steering => choose_vessels(next, batch, first_stage, steering)), batch }
}

fn choose_vessels(plan: Plan, batch: BatchId, first_stage: Int, steering: Steering) -> Plan {
  var next = copy plan
  for stage, needed in plan.recipe_of(batch).stages {
    if stage < first_stage { continue }
    choices = next.vessels_for(needed).map(vessel => next.with_vessel(batch, stage, vessel))
    next = choices.min_by(choice => steering.rank(choice)) else panic("no vessel can do a stage")
  }

  next
}

// A batch that's added after the others only needs to try the last few times that a vessel empties.
const openings_to_try = 12

// Starts a batch no earlier than the others, at whichever harmless opening causes least trouble.
// Returns none if the chart is full, or if it finds no such opening within the week.
pub fn append(plan: Plan, recipe: RecipeId) -> Placed? {
  claim if result is some(placed) {
    every id: BatchId { not is_harmed(plan, placed.plan, id) }
  }

  outcome = Outcome(plan)
  emptied = outcome.stays.filter_map(stay => stay.exit?.span.to)
  openings = [plan.last_due()] + emptied.filter(minute => minute > plan.last_due()).sorted()

  // Once the plant has fallen still, there's nothing left for a new batch to get in the way of.
  still = max(plan.last_due(), outcome.totals.last_move)
  best_harmless(plan, recipe, openings[max(0, openings.size - openings_to_try)..])
    else best_harmless(plan, recipe, [still])
}

fn best_harmless(plan: Plan, recipe: RecipeId, times: [Minute]) -> Placed? {
  times
    .filter_map(due => place(plan, recipe, due, none))
    .sorted_by(choice => Totals(choice.plan).trouble())
    .first_where(choice => harms(plan, choice.plan).is_empty())
}
