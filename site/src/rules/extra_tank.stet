// What one more tank would do for a plan.
import ./harm { harms }
import ./outcome { Outcome, Totals }
import ./plan { Plan }
import ./promises { is_harmed }
import ./steering { Steering, best_of }
import ./units { BatchId, VesselId }

const max_rounds = 3

// Adds a tank, and gives it the pinned stages that lessen the trouble. First-free stages take it by
// their own rule. Returns none if the plant is full.
pub fn add(plan: Plan) -> Plan? {
  var enlarged = copy plan
  tank = try enlarged.add_all_purpose_vessel(:tank)
  best_of(steering => send_stages(enlarged, tank, steering))
}

// Tries the stages one at a time, and keeps each move that helps. A later round may take one back.
fn send_stages(plan: Plan, tank: VesselId, steering: Steering) -> Plan {
  var best = copy plan
  var least = steering.rank(best)

  for _ in 0..max_rounds {
    before = least
    for (batch, stage) in tank_stages(plan) {
      if plan.is_first_free(batch, stage) { continue }
      is_moved = best.batch(batch).route[stage] == tank
      trial = best.with_vessel(
        batch,
        stage,
        if is_moved { plan.batch(batch).route[stage] } else { some(tank) },
      )
      rank = steering.rank(trial)
      if rank < least or (is_moved and rank == least) {
        best = trial
        least = rank
      }
    }

    if least == before { break }
  }

  best
}

pub fn added_tank(plan: Plan, enlarged: Plan) -> VesselId? {
  enlarged.vessels.keys().first_where(id => not plan.vessels.has(id))
}

// The topmost tank that the plant already has, and that could do the new one's work at least as
// well.
pub fn spare(plan: Plan, enlarged: Plan) -> VesselId? {
  // Using it instead harms no batch, and doesn't delay the end of a plan that finishes.
  claim if result is some(tank) {
    previewed = Outcome(enlarged)
    added_tank(plan, enlarged) is some(added)
      and using_instead(enlarged, previewed, added, tank) is some(trial)
      and (every id: BatchId { not is_harmed(enlarged, trial, id) })
      and (if previewed.stalls.is_empty() { Totals(trial).last_move <= previewed.totals.last_move })
  }

  added = try added_tank(plan, enlarged)
  outcome = Outcome(enlarged)
  if users(enlarged, outcome, added).is_empty() { return none }

  plan.vessels_of(:tank).first_where(tank => {
    trial = using_instead(enlarged, outcome, added, tank) else return false
    totals = Totals(trial)
    totals.trouble() <= outcome.totals.trouble()
      and (not outcome.stalls.is_empty() or totals.last_move <= outcome.totals.last_move)
      and harms(enlarged, trial).is_empty()
  })
}

// The plan without the added tank, and with its stages pinned to another. Returns none if that one
// can't do them all.
fn using_instead(enlarged: Plan, outcome: Outcome, added: VesselId, tank: VesselId) -> Plan? {
  var trial = copy enlarged
  for (batch, stage) in users(enlarged, outcome, added) {
    if not trial.set_vessel(batch, stage, tank) { return none }
  }

  // Otherwise other first-free stages could take it.
  trial.remove_vessel(added)
  trial
}

fn users(plan: Plan, outcome: Outcome, tank: VesselId) -> List<(BatchId, Int)> {
  tank_stages(plan).filter(((batch, stage)) => {
    plan.batch(batch).route[stage] == tank or outcome.vessel(batch, stage) == tank
  })
}

fn tank_stages(plan: Plan) -> List<(BatchId, Int)> {
  var found = List<(BatchId, Int)>()
  for batch, _ in plan.batches {
    for index, stage in plan.recipe_of(batch).stages {
      if stage.kind == :tank { found.push((batch, index)) }
    }
  }

  found
}
