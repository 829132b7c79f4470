// What comes of a plan: its stays, its holdups and circles, and their totals.
import ./circles { Waits, are_all_stuck, have_same_batches, is_circle, is_closed, leads_to }
import ./holdups { Holdup }
import ./plan { Plan }
import ./promises {
  closes_with_its_last_stall, has_no_needless_wait, has_only_planned_stays, is_circular_wait,
  keeps_to_vessels_in_service, planned_vessels, leaves_nothing_out, lists_every_holdup,
  lists_those_behind, no_vessel_holds_two, reports_every_circle, stalls_are_real, takes_the_topmost,
  transfers_have_pumps, transfers_join_stages, uses_only_able_vessels, wait_only_on_each_other,
  waits_on,
}
import ./reading { is_full }
import ./schedule { Job, Need, Schedule, Stall }
import ./timeline { Stay }
import ./units { BatchId, Minute, VesselId }

part proofs/outcome

// `behind` are the batches that aren't in the circle, but can never get past it.
pub data Circle { batches: List<BatchId>, closes_at: Minute, behind: List<BatchId> }

// `blocked` and `queued` add up the waits that end, in a vessel and before the first one.
// `last_move` is when the plant falls still, whether it has finished or stuck.
pub data Totals {
  stuck: List<BatchId> = [],
  never_started: Int = 0,
  stages_undone: Int = 0,
  held_too_long: List<(BatchId, Int)> = [],
  blocked: Int = 0,
  queued: Int = 0,
  last_move: Minute = 0,
}

// Other files can't build or change an Outcome, so whichever the page shows came from
// `Outcome.new`.
pub type Outcome {
  pub readonly stays: List<Stay>,
  pub readonly stalls: Map<BatchId, Stall>,
  pub readonly holdups: List<Holdup>,
  pub readonly circles: List<Circle>,
  pub readonly totals: Totals,
}

pub fn Outcome.new(plan: Plan) -> Outcome {
  claim has_only_planned_stays(plan, result.stays)
  claim uses_only_able_vessels(plan, result.stays)
  claim keeps_to_vessels_in_service(plan, result.stays, result.holdups, result.stalls)
  claim takes_the_topmost(plan, result.stays)
  claim leaves_nothing_out(plan, result.stays, result.stalls)
  claim stalls_are_real(plan, result.stays, result.stalls)
  claim transfers_join_stages(plan, result.stays)
  claim transfers_have_pumps(plan, result.stays)
  claim every minute: Minute { no_vessel_holds_two(result.stays, minute) }
  claim every minute: Minute { has_no_needless_wait(plan, result.stays, minute) }

  claim lists_every_holdup(plan, result.stays, result.holdups)
  claim reports_every_circle(plan, result.stays, result.circles)
  claim every circle in result.circles { lists_those_behind(plan, result.stays, circle) }
  claim every circle in result.circles { closes_with_its_last_stall(result.stalls, circle) }

  // No batch is stuck without a circle being reported that says so.
  claim every id: BatchId {
    result.stalls.has(id)
      == any circle in result.circles { circle.batches.has(id) or circle.behind.has(id) }
  }

  claim result.totals.stuck == result.stalls.keys()

  played = play(plan)
  stays = played.timeline.stays.sorted_by(stay => (stay.batch, stay.stage))
  waits = waits_in(played.stalls)
  found = circles_in(waits, played.stalls)
  listed = holdups_in(plan, played.timeline.stays)
  proof order_is_ignored(plan, played.timeline.stays, stays)
  proof planned_vessels_are_able(plan, stays)
  proof planned_vessels_are_in_service(plan, stays, listed, played.stalls)
  proof stalls_give_the_real_waits(plan, stays, played.stalls, waits)
  proof real_waits_give_the_real_circles(plan, stays, waits, found)
  proof circles_name_just_the_stuck(waits, found)
  Outcome {
    stays,
    stalls: played.stalls,
    holdups: listed,
    circles: found,
    totals: add_up(plan, played),
  }
}

// This is much quicker than a whole Outcome, for a search that tries many plans.
pub fn Totals.new(plan: Plan) -> Totals { add_up(plan, play(plan)) }

// Less is better. A stuck batch matters most, then a spoiled one, then waiting, and then the
// finish.
pub type Trouble = (Int, Int, Int, Int)

pub fn Totals.trouble(self) -> Trouble {
  (@stuck.size, @held_too_long.size, @blocked + @queued, @last_move)
}

pub fn Outcome.stay(self, batch: BatchId, stage: Int) -> Stay? {
  @stays.first_where(stay => stay.batch == batch and stay.stage == stage)
}

// This is none for a stage that's never reached.
pub fn Outcome.vessel(self, batch: BatchId, stage: Int) -> VesselId? {
  @stay(batch, stage)?.step.vessel
}

pub fn Outcome.holdup(self, batch: BatchId, stage: Int) -> Holdup? {
  @holdups.first_where(holdup => holdup.batch == batch and holdup.stage == stage)
}

fn play(plan: Plan) -> Schedule {
  claim terminates
  claim never panics
  claim has_only_planned_stays(plan, result.timeline.stays)
  claim takes_the_topmost(plan, result.timeline.stays)
  claim leaves_nothing_out(plan, result.timeline.stays, result.stalls)
  claim stalls_are_real(plan, result.timeline.stays, result.stalls)
  claim transfers_join_stages(plan, result.timeline.stays)
  claim transfers_have_pumps(plan, result.timeline.stays)
  claim every minute: Minute { no_vessel_holds_two(result.timeline.stays, minute) }
  claim every minute: Minute { has_no_needless_wait(plan, result.timeline.stays, minute) }

  jobs = plan.batches.keys().sorted().map(id => job_for(plan, id))
  prove every job in jobs { is_planned_job(plan, job) }
  prove every id, _ in plan.batches {
    any job in jobs { job.batch == id }
  }

  schedule.run(jobs, plan.pumps)
}

fn job_for(plan: Plan, id: BatchId) -> Job {
  proved require plan.batches.has(id)
  claim result.batch == id and is_planned_job(plan, result)
  claim never panics

  batch = plan.batch(id)
  stages = plan.recipe_of(id).stages
  steps = List.filled_by(stages.size, i => Need {
    vessels: plan.would_do(id, i),
    work: stages[i].work,
    transfer: stages[i].transfer,
  })

  Job { batch: id, due: batch.due, steps }
}

pub fn hold_limit(plan: Plan, stay: Stay) -> Int? {
  plan.recipe_of(stay.batch).stages[stay.stage].hold_limit
}

fn holdups_in(plan: Plan, stays: [Stay]) -> List<Holdup> {
  proved require has_only_planned_stays(plan, stays)
  claim lists_every_holdup(plan, stays, result)

  var found = List<Holdup>()
  for at, stay in stays {
    invariant lists_every_holdup(plan, stays[..at], found)

    wants = plan.would_do(stay.batch, stay.stage + 1)
    found.push(holdups.explain(stay, wants, hold_limit(plan, stay), stays) else continue)
  }

  found.sorted_by(holdup => (holdup.from, holdup.batch))
}

fn waits_in(stalls: Map<BatchId, Stall>) -> Waits {
  claim every id: BatchId { result.get(id) == stalls.get(id)?.holders }

  var waits = Waits()
  for batch, stall in stalls { waits[batch] = stall.holders }
  waits
}

fn circles_in(waits: Waits, stalls: Map<BatchId, Stall>) -> List<Circle> {
  proved require are_all_stuck(waits)
  claim are_circles_of(waits, result)
  claim every circle in result { closes_with_its_last_stall(stalls, circle) }

  circles.find(waits).map(batches => {
    closes_at =
      batches.filter_map(batch => stalls.get(batch)?.since).max() else panic("a circle is empty")
    Circle { batches, closes_at, behind: circles.behind(waits, batches) }
  })
}

fn add_up(plan: Plan, played: Schedule) -> Totals {
  var totals = Totals { stuck: played.stalls.keys() }
  for batch, stall in played.stalls {
    if stall.stage == 0 { totals.never_started += 1 }
    totals.stages_undone += plan.batch(batch).route.size - stall.stage
  }

  for stay in played.timeline.stays {
    if stay.stage == 0 {
      totals.queued += stay.entry.from - plan.batch(stay.batch).due
    }

    if stay.exit is some(exit) { totals.blocked += exit.span.from - stay.ready }
    if holdups.expiry(stay, hold_limit(plan, stay)) is not none {
      totals.held_too_long.push((stay.batch, stay.stage))
    }

    totals.last_move = max(totals.last_move, stay.exit?.span.to else stay.ready)
  }

  totals
}
