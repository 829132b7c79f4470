// What one more tank would do for a plan.
import ./outcome { Outcome, Totals }
import ./plan { Plan }
import ./steering { Steering, best_of }
import ./units { BatchId, VesselId }

const max_rounds = 3

// Adds a tank, and gives it the pinned stages that lessen the trouble. First-free stages take it by
// their own rule. Returns none if the plant is full.
pub fn add(plan: Plan) -> Plan? {
  var enlarged = copy plan
  tank = try enlarged.add_all_purpose_vessel(:tank)
  best_of(steering => send_stages(enlarged, tank, steering))
}

// Tries the stages one at a time, and keeps each move that helps. A later round may take one back.
fn send_stages(plan: Plan, tank: VesselId, steering: Steering) -> Plan {
  var best = copy plan
  var least = steering.rank(best)

  for _ in 0..max_rounds {
    before = least
    for (batch, stage) in tank_stages(plan) {
      if plan.is_first_free(batch, stage) { continue }
      is_moved = best.batch(batch).route[stage] == tank
      trial = best.with_vessel(
        batch,
        stage,
        if is_moved { plan.batch(batch).route[stage] } else { some(tank) },
      )
      rank = steering.rank(trial)
      if rank < least or (is_moved and rank == least) {
        best = trial
        least = rank
      }
    }

    if least == before { break }
  }

  best
}

pub fn added_tank(plan: Plan, enlarged: Plan) -> VesselId? {
  enlarged.vessels.keys().first_where(id => not plan.vessels.has(id))
}

// A tank that the plant already has, and that could do the new one's work at least as well.
pub fn spare(plan: Plan, enlarged: Plan) -> VesselId? {
  added = try added_tank(plan, enlarged)
  outcome = Outcome(enlarged)
  users = tank_stages(enlarged).filter(((batch, stage)) => {
    enlarged.batch(batch).route[stage] == added or outcome.vessel(batch, stage) == added
  })

  if users.is_empty() { return none }

  plan.vessels_of(:tank).first_where(tank => {
    var trial = copy enlarged
    for (batch, stage) in users {
      if not trial.set_vessel(batch, stage, tank) { return false }
    }

    // Otherwise other first-free stages could take it.
    trial.remove_vessel(added)
    Totals(trial).trouble() <= outcome.totals.trouble()
  })
}

fn tank_stages(plan: Plan) -> List<(BatchId, Int)> {
  var found = List<(BatchId, Int)>()
  for batch, _ in plan.batches {
    for index, stage in plan.recipe_of(batch).stages {
      if stage.kind == :tank { found.push((batch, index)) }
    }
  }

  found
}
