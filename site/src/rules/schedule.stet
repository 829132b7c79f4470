// Plays batches through the plant, by always making whichever move can begin soonest.
import ./plan { max_batches }
import ./reading {
  are_full, are_left_in, has_no_repeats, has_started, has_stay, is_blocked, is_first_empty,
  is_moved_in, is_full, is_left_in, is_pumping, is_waiting,
}
import ./recipe { max_stages }
import ./timeline { Stay, Step, Timeline }
import ./units { BatchId, Length, Minute, VesselId, minutes_a_week }

part proofs/schedule

// One stage of a job. `vessels` are those that would do, in the order that they're preferred.
pub data Need { vessels: List<VesselId>, work: Length, transfer: Length } where vessels.size > 0

pub data Job { batch: BatchId, due: Minute, steps: List<Need> }

// A wait that never ends: `stage` needs one of `vessels`, and `holders` has the batch that never
// leaves each.
pub data Stall { stage: Int, vessels: List<VesselId>, holders: List<BatchId>, since: Minute }

pub data Schedule { timeline: Timeline, stalls: Map<BatchId, Stall> }

// Where a job has got to. `stay` is none until it starts, and `stage` is the one that it does next.
data Progress { stay: Size? = none, stage: Size = 0, ready: Minute, is_canned: Bool = false }

spec fn are_distinct(jobs: [Job]) -> Bool {
  every j, later in jobs {
    every i in 0..j { jobs[i].batch != later.batch }
  }
}

spec fn fit_a_plan(jobs: [Job]) -> Bool {
  jobs.size <= max_batches and every job in jobs {
    0 <= job.due <= minutes_a_week and job.steps.size <= max_stages
  }
}

// There are none after a job's last stage.
spec fn vessels_at(job: Job, stage: Int) -> [VesselId] { job.steps.get(stage)?.vessels else [] }

// The stay is one of the job's steps, isn't early, and only ends in canning if it's the last. It's
// pumped out just if its vessel won't do for the next.
spec fn is_step_of(stay: Stay, job: Job) -> Bool {
  0 <= stay.stage < job.steps.size
    and job.steps[stay.stage].vessels.has(stay.step.vessel)
    and stay.step.work == job.steps[stay.stage].work
    and stay.step.transfer == job.steps[stay.stage].transfer
    and job.due <= stay.entry.from
    and (if stay.exit is some(exit) {
      (exit.next is none) == (stay.stage == job.steps.size - 1)
        and (exit.pump is none) == vessels_at(job, stay.stage + 1).has(stay.step.vessel)
    } else {
      true
    })
}

// A job makes one move into each of its stages, and one more to be canned.
spec fn has_made(stays: [Stay], job: Job, moves: Int) -> Bool {
  (every stage in 0..min(moves, job.steps.size) { has_stay(stays, job.batch, stage) })
    and every stay in stays {
      if stay.batch == job.batch {
        is_step_of(stay, job)
          and stay.stage < moves
          and (stay.exit is none) == (stay.stage == moves - 1)
      }
    }
}

// Each vessel that would do for the job's next stage has another batch in it for good.
spec fn is_real(stall: Stall, job: Job, stays: [Stay]) -> Bool {
  job.steps.get(stall.stage)?.vessels == stall.vessels
    and are_left_in(stays, stall.holders, stall.vessels)
    and not stall.holders.has(job.batch)
    and (if stall.stage == 0 {
      stall.since == job.due
    } else {
      any stay in stays {
        stay.batch == job.batch and stay.stage == stall.stage - 1 and stay.ready == stall.since
      }
    })
}

spec fn waits_only_if_blocked(stays: [Stay], pumps: Int, job: Job, minute: Minute) -> Bool {
  (job.steps.is_empty()
      or minute < job.due
      or has_started(stays, job.batch, minute)
      or are_full(stays, job.steps[0].vessels, minute))
    and every stay in stays {
      if stay.batch == job.batch and is_waiting(stay, minute) {
        is_blocked(stays, pumps, stay, vessels_at(job, stay.stage + 1), minute)
      }
    }
}

spec fn takes_the_first_empty(stays: [Stay], job: Job) -> Bool {
  every stay in stays {
    if stay.batch == job.batch and is_moved_in(stay) {
      is_first_empty(stays, stay.step.vessel, vessels_at(job, stay.stage), stay.entry.from)
    }
  }
}

pub fn run(jobs: [Job], pumps: Size) -> Schedule {
  proved require 1 <= pumps <= 4
  proved require are_distinct(jobs) and fit_a_plan(jobs)

  // It never gives up, whatever the jobs are.
  claim terminates
  claim never panics

  // Every job goes through its steps, once each, to the end or to its stall. Nothing else is there.
  claim has_no_repeats(result.timeline.stays)
  claim every stay in result.timeline.stays {
    any job in jobs { job.batch == stay.batch }
  }

  claim every batch, stall in result.stalls {
    any job in jobs {
      job.batch == batch and is_real(stall, job, result.timeline.stays)
    }
  }

  claim every job in jobs {
    has_made(
      result.timeline.stays,
      job,
      result.stalls.get(job.batch)?.stage else (job.steps.size + 1),
    )
  }

  // Nothing waits for a minute longer than it has to.
  claim every job in jobs {
    every minute: Minute {
      waits_only_if_blocked(result.timeline.stays, pumps, job, minute)
    }
  }

  claim every job in jobs { takes_the_first_empty(result.timeline.stays, job) }
  claim result.timeline.pumps_idle_from.size == pumps

  spec var now: Minute = 0
  var timeline = Timeline(pumps)
  var progress = jobs.map(job => Progress { ready: job.due, is_canned: job.steps.is_empty() })
  while next_to_move(timeline, jobs, progress) is some(index) {
    invariant is_played_to(now, timeline, jobs, progress) and timeline.pumps_idle_from.size == pumps
    invariant every job in jobs { takes_the_first_empty(timeline.stays, job) }
    invariant now <= 2 * minutes_a_week * moves_made(progress)
    invariant moves_made(progress) <= max_batches * (max_stages + 1)
    decreases max_batches * (max_stages + 1) - moves_made(progress)

    spec (before, progress_before) = (timeline, progress)
    spec soonest = move_time(timeline, jobs[index], progress[index]) else now
    proof plant_is_still_until(soonest, now, timeline, jobs, progress, index)
    advance(edit timeline, jobs[index], edit progress[index])
    proof move_is_played(soonest, before, timeline, jobs, progress_before, progress, index)
    proof choices_are_kept(soonest, before.stays, timeline.stays, jobs, index)
    proof moves_are_few(timeline.stays, jobs, progress)
    spec now = soonest
  }

  prove every i, job in jobs {
    every minute: Minute {
      if now <= minute { waits_only_if_blocked(timeline.stays, pumps, job, minute) }
    }
  } by {
    is_blocked_until_it_moves(timeline, job, progress[i], minute)
  }

  var stalls = Map<BatchId, Stall>()
  for index, job in jobs {
    if not progress[index].is_canned { stalls[job.batch] = stall(timeline, job, progress[index]) }
  }

  Schedule { timeline, stalls }
}

// When a job can next move, if no other job moves first.
fn move_time(timeline: Timeline, job: Job, progress: Progress) -> Minute? {
  if progress.is_canned { return none }

  index = progress.stay else return any_empty_from(timeline, job.steps[0].vessels, job.due)
  pumpable = try timeline.exit_time(index, none)
  need = job.steps.get(progress.stage) else return pumpable
  stay = timeline.stays[index]
  if need.vessels.has(stay.step.vessel) { return stay.ready }
  any_empty_from(timeline, need.vessels, pumpable)
}

// The first minute from `due` on when any of the vessels is empty.
fn any_empty_from(timeline: Timeline, vessels: [VesselId], due: Minute) -> Minute? {
  claim if result is some(soonest) {
    any vessel in vessels { timeline.empty_from(vessel, due) == soonest }
  }

  claim every vessel in vessels {
    if timeline.empty_from(vessel, due) is some(minute) {
      result is some(soonest) and soonest <= minute
    }
  }

  claim never panics

  var soonest: Minute? = none
  for vessel in vessels {
    minute = timeline.empty_from(vessel, due) else continue
    if minute == due { return due }
    soonest = min(minute, soonest else minute)
  }

  soonest
}

// A mix stays where it is if that vessel would do, and otherwise takes the first that's empty when
// it moves. This is none if it goes to be canned.
fn next_step(timeline: Timeline, job: Job, progress: Progress, now: Minute) -> Step? {
  proved require is_at(timeline.stays, job, progress) and move_time(timeline, job, progress) == now
  claim (result is none) == (progress.stage == job.steps.size)
  claim if result is some(step) {
    need = job.steps[progress.stage]
    need.vessels.has(step.vessel) and (step.work, step.transfer) == (need.work, need.transfer)
  }

  claim match progress.stay {
    some(index) => timeline.exit_time(index, result) == now
      and (result?.vessel == timeline.stays[index].step.vessel)
        == vessels_at(job, progress.stage).has(timeline.stays[index].step.vessel)
    none => result is some(step) and timeline.empty_from(step.vessel, job.due) == now
  }

  claim if result is some(step) and all_begin_by(timeline.stays, now) {
    (progress.stay is some(index) and timeline.stays[index].step.vessel == step.vessel)
      or is_first_empty(timeline.stays, step.vessel, vessels_at(job, progress.stage), now)
  }

  claim never panics

  need = try job.steps.get(progress.stage)
  here = progress.stay.map(index => timeline.stays[index].step.vessel)
  vessel = if here is some(own) and need.vessels.has(own) {
    own
  } else {
    need.vessels.first_where(it => timeline.empty_from(it, now) == now)
      else panic("no vessel is empty")
  }

  Step { vessel, work: need.work, transfer: need.transfer }
}

// In a tie, a mix that's already in a vessel goes before a new batch, since only it can spoil.
// After that, the one that has waited longest goes first, and then the one that's listed first.
fn next_to_move(timeline: Timeline, jobs: [Job], progress: [Progress]) -> Size? {
  proved require progress.size == jobs.size
  proved require every i, job in jobs { is_at(timeline.stays, job, progress[i]) }
  claim if result is some(index) {
    index < jobs.size and move_time(timeline, jobs[index], progress[index]) is not none
  }

  claim every i, job in jobs {
    if move_time(timeline, job, progress[i]) is some(minute) {
      result is some(index)
        and move_time(timeline, jobs[index], progress[index]) is some(soonest)
        and soonest <= minute
    }
  }

  var first: (Minute, Bool, Minute, Size)? = none
  for index, job in jobs {
    invariant if first is some(turn) {
      turn.3 < jobs.size and move_time(timeline, jobs[turn.3], progress[turn.3]) == turn.0
    }

    invariant every i in 0..index {
      if move_time(timeline, jobs[i], progress[i]) is some(later) {
        first is some(turn) and turn.0 <= later
      }
    }

    // Most jobs aren't ready yet, and looking for their vessels is what takes the time.
    if first is some(earlier) and earlier.0 < progress[index].ready { continue }

    minute = move_time(timeline, job, progress[index]) else continue
    turn = (minute, progress[index].stay is none, progress[index].ready, index)
    if first is some(earlier) and earlier < turn { continue }
    first = turn
  }

  first.map(turn => turn.3)
}

fn advance(edit timeline: Timeline, job: Job, edit progress: Progress) {
  proved require is_at(timeline.stays, job, progress) and not progress.is_canned
  proved require has_no_repeats(timeline.stays)
  claim is_at(timeline.stays, job, progress) and progress.stage == old progress.stage + 1
  claim has_no_repeats(timeline.stays)
  claim move_time(old timeline, job, old progress) is some(now)
    and only_moves(old timeline.stays, timeline.stays, job.batch, now)
  claim move_time(old timeline, job, old progress) is some(now)
    and chooses_the_first_empty(old timeline.stays, timeline.stays, job, now)

  minute = move_time(timeline, job, progress) else panic("the batch has nowhere to go")
  next = next_step(timeline, job, progress, minute)
  progress.stay = match progress.stay {
    some(stay) => timeline.move_on(stay, next)
    none => timeline.start(job.batch, next else panic("a batch has no stages"), job.due)
  }

  progress.stage += 1
  match progress.stay {
    some(stay) => progress.ready = timeline.stays[stay].ready
    none => progress.is_canned = true
  }
}

fn stall(timeline: Timeline, job: Job, progress: Progress) -> Stall {
  proved require is_at(timeline.stays, job, progress) and not progress.is_canned
  proved require move_time(timeline, job, progress) is none and has_no_repeats(timeline.stays)
  claim result.stage == progress.stage and is_real(result, job, timeline.stays)

  vessels = job.steps[progress.stage].vessels
  holders = vessels.map(vessel => {
    timeline.holder(vessel) else panic("a batch stopped although a vessel is free")
  })

  Stall { stage: progress.stage, vessels, holders, since: progress.ready }
}
