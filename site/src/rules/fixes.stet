// Looks for one small change that ends a problem: pinning or freeing a stage, or a later start.
import ./holdups { Holdup }
import ./outcome { Totals }
import ./plan { Plan }
import ./units { BatchId }

pub type Problem = circle(List<BatchId>) | held_too_long(Holdup)

const delays: List<Int> = [
  5, 10, 15, 20, 25, 30, 40, 50, 60, 75, 90, 105, 120, 150, 180, 210, 240, 300, 360, 480,
]

const max_suspects = 6

// Trying every batch is slow in a large plan, so the others only get a turn if no suspect will do.
pub fn find(plan: Plan, problem: Problem) -> Plan? {
  likeliest = suspects(problem)
  if best_change(plan, problem, likeliest) is some(fixed) { return fixed }

  for batch, _ in plan.batches {
    if likeliest.has(batch) { continue }
    if best_change(plan, problem, [batch]) is some(fixed) { return fixed }
  }

  none
}

// Of the changes that work, this takes the one that leaves fewest problems, and then the one with
// the shortest delay.
fn best_change(plan: Plan, problem: Problem, batches: [BatchId]) -> Plan? {
  before = Totals(plan)
  cures = batches.flat_map(batch => trials(plan, batch, before)).filter_map(trial => {
    after = Totals(trial)
    if not is_solved(problem, after) or adds_a_loss(before, after) { return none }
    lateness = trial.batches.values().sum(batch => Int(batch.due))
    (trial, (after.stuck.size, after.held_too_long.size, lateness, after.trouble()))
  })

  (fixed, _) = try cures.min_by(((_, rank)) => rank)
  fixed
}

fn suspects(problem: Problem) -> List<BatchId> {
  var batches = match problem {
    :circle(members) => members
    :held_too_long(holdup) => [holdup.batch] + holdup.holders + holdup.pumpers
  }

  batches.truncate(max_suspects)
  batches
}

fn trials(plan: Plan, batch: BatchId, totals: Totals) -> List<Plan> {
  // Freeing a stage always ties with pinning it to the vessel that it would take. So it goes first,
  // and wins, in a plan that has first-free stages already, and any other plan stays pinned.
  prefers_free = plan.batches.any((_, it) => it.route.has(none))

  var found = List<Plan>()
  for index, stage in plan.recipe_of(batch).stages {
    if prefers_free and not plan.is_first_free(batch, index) {
      found.push(plan.with_vessel(batch, index, none))
    }

    for vessel in plan.vessels_for(stage) { found.push(plan.with_vessel(batch, index, vessel)) }
  }

  // The last resort is to start once all the others have finished.
  var others = copy plan
  others.remove_batch(batch)
  last_resort = max(Totals(others).last_move, totals.last_move)
  for due in delays.map(delay => plan.batch(batch).due + delay) + [last_resort] {
    var delayed = copy plan
    delayed.set_due(batch, due)
    found.push(delayed)
  }

  found
}

pub fn is_solved(problem: Problem, after: Totals) -> Bool {
  match problem {
    :circle(members) => not members.any(batch => after.stuck.has(batch))
    :held_too_long(holdup) => not after.stuck.has(holdup.batch)
      and not after.held_too_long.has((holdup.batch, holdup.stage))
  }
}

// A batch that was stuck had nothing to lose. Any other mustn't get stuck, or be newly held too
// long. That still allows some harm, which the preview names.
fn adds_a_loss(before: Totals, after: Totals) -> Bool {
  after.stuck.any(batch => not before.stuck.has(batch))
    or after.held_too_long.any(
      held => not before.held_too_long.has(held) and not before.stuck.has(held.0)
    )
}
