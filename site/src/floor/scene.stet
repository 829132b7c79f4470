// What's in each vessel at one minute.
import ../chart/layout { Phase, segments }
import ../rules/holdups { holders_at }
import ../rules/outcome { Outcome }
import ../rules/plan { Plan }
import ../rules/units { BatchId, Minute, VesselId }

// `level` is a percentage. `awaits` has the vessels that would do next, while they're all full.
pub data Contents {
  batch: BatchId,
  phase: Phase,
  level: Int,
  caption: Text,
  awaits: List<VesselId>,
}

// A transfer that's under way. `to` is none if it goes to the filling line.
pub data Flow { key pump: Int, batch: BatchId, from: VesselId, to: VesselId? }

pub fn contents(plan: Plan, outcome: Outcome, vessel: VesselId, minute: Minute) -> Contents? {
  stay = try outcome.stays.first_where(it => it.step.vessel == vessel and it.occupies(minute))
  holdup = outcome.holdup(stay.batch, stay.stage)
  part = try segments(stay, holdup?.expiry, minute + 1).first_where(it => it.span.has(minute))
  done = (minute - part.span.from) * 100 / part.span.minutes()

  wants = holdup?.wants else []
  is_next_taken = holders_at(outcome.stays, wants, minute) is not none
  awaits = if part.phase is :blocked | :overdue and is_next_taken { wants } else { [] }
  (level, caption): (Int, Text) = match part.phase {
    :filling => (done, "filling")
    :working => (100, "{plan.recipe_of(stay.batch).stages[stay.stage].name}")
    :blocked => (100, if is_next_taken { "blocked" } else { "needs a pump" })
    :overdue => (100, "held too long")
    :emptying => (100 - done, "emptying")
  }

  Contents { batch: stay.batch, phase: part.phase, level, caption, awaits }
}

pub fn flows(outcome: Outcome, minute: Minute) -> List<Flow> {
  outcome.stays.filter_map(stay => {
    exit = try stay.exit
    if not exit.span.has(minute) { return none }
    to = outcome.vessel(stay.batch, stay.stage + 1)
    Flow { pump: try exit.pump, batch: stay.batch, from: stay.step.vessel, to }
  })
}

// The batches that have been pumped out to the filling line, in the order that they got there.
pub fn canned(outcome: Outcome, minute: Minute) -> List<BatchId> {
  last_stays = outcome.stays.filter(stay => stay.is_over_by(minute) and stay.exit?.next is none)
  last_stays.sorted_by(stay => stay.exit?.span.to else minute).map(stay => stay.batch)
}

// The minute that best shows what's wrong with a plan.
pub fn telling_minute(outcome: Outcome) -> Minute {
  outcome.circles.map(circle => circle.closes_at).min()
    else outcome.holdups.filter_map(holdup => holdup.expiry).min()
    else outcome.holdups.first()?.from
    else outcome.stays.first()?.ready
    else 0
}
