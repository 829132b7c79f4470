// What one more tank would do for a plan.
import ./outcome { Totals }
import ./plan { Plan }
import ./units { BatchId, VesselId }

const max_rounds = 3

// Adds a tank, and sends stages to it one at a time, keeping each move that lessens the trouble. A
// later round may take a move back. Returns none if the plant has no room.
pub fn add(plan: Plan) -> Plan? {
  var best = copy plan
  tank = try best.add_vessel(:tank)
  var least = Totals(best).trouble()

  for _ in 0..max_rounds {
    before = least
    for (batch, stage) in tank_stages(plan) {
      is_moved = best.batch(batch).route[stage] == tank
      trial =
        best.with_vessel(batch, stage, if is_moved { plan.batch(batch).route[stage] } else { tank })
      trouble = Totals(trial).trouble()
      if trouble < least or (is_moved and trouble == least) {
        best = trial
        least = trouble
      }
    }

    if least == before { break }
  }

  best
}

// A tank that the plant already has, and that could do the new one's work at least as well.
pub fn spare(plan: Plan, enlarged: Plan) -> VesselId? {
  moved = tank_stages(enlarged)
    .filter(((batch, stage)) => not plan.vessels.has(enlarged.batch(batch).route[stage]))
  if moved.is_empty() { return none }

  target = Totals(enlarged).trouble()
  plan.vessels_of(:tank).first_where(tank => {
    var trial = copy enlarged
    for (batch, stage) in moved { trial.set_vessel(batch, stage, tank) }
    Totals(trial).trouble() <= target
  })
}

fn tank_stages(plan: Plan) -> List<(BatchId, Int)> {
  var found = List<(BatchId, Int)>()
  for batch, _ in plan.batches {
    for index, stage in plan.recipe_of(batch).stages {
      if stage.kind == :tank { found.push((batch, index)) }
    }
  }

  found
}
