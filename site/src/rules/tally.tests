// A slow model of harm, in the README's words. It counts minutes off the chart's stays, and doesn't
// look at the holdups or the totals.
import ./outcome { Outcome }
import ./plan { Plan }
import ./units { BatchId }

const forever = Int.max_value()

pub fn finishes(plan: Plan, outcome: Outcome, batch: BatchId) -> Bool {
  outcome.stay(batch, plan.batch(batch).route.size - 1)?.exit is not none
}

pub fn count_past(plan: Plan, outcome: Outcome, batch: BatchId, stage: Int) -> Int {
  stay = outcome.stay(batch, stage) else return 0
  limit = plan.recipe_of(batch).stages[stage].hold_limit else return 0
  exit = stay.exit else return forever

  var count = 0
  for minute in stay.ready..exit.span.from {
    if minute - stay.ready >= limit { count += 1 }
  }

  count
}

pub fn harmed_batches(before: Plan, after: Plan) -> List<BatchId> {
  (was, now) = (Outcome(before), Outcome(after))
  before.batches.keys().sorted().filter(batch => {
    if not finishes(after, now, batch) { return finishes(before, was, batch) }

    List
      .filled_by(before.batch(batch).route.size, stage => stage)
      .any(stage => count_past(after, now, batch, stage) > count_past(before, was, batch, stage))
  })
}
