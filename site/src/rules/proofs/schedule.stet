// What's true of the plant between one move and the next.
part of schedule

// A job's progress is what the stays show.
spec fn is_at(stays: [Stay], job: Job, progress: Progress) -> Bool {
  has_made(stays, job, progress.stage)
    and progress.is_canned == (job.steps.is_empty() or progress.stage > job.steps.size)
    and match progress.stay {
      some(i) => i < stays.size
        and stays[i].batch == job.batch
        and stays[i].stage == progress.stage - 1
        and stays[i].ready == progress.ready
      none =>
        progress.stage == job.steps.size + 1 or (progress.stage == 0 and progress.ready == job.due)
    }
}

// Only this batch's stays have been ended or added, and that happens at `now`.
spec fn only_moves(before: [Stay], after: [Stay], batch: BatchId, now: Minute) -> Bool {
  before.size <= after.size
    and (every i, stay in before {
      after[i] == stay
        or (stay.batch == batch
          and stay.exit is none
          and after[i] == Stay { ..stay, exit: after[i].exit }
          and after[i].exit is some(exit)
          and now == exit.span.from
          and now <= exit.span.to)
    })
    and every i in before.size..after.size {
      after[i].batch == batch
        and after[i].entry.from == now
        and now <= after[i].ready
        and after[i].exit is none
    }
}

// The stay that a move adds is in the first vessel that was empty, unless the mix stays put. No
// vessel that was full by then has become empty.
spec fn chooses_the_first_empty(before: [Stay], after: [Stay], job: Job, now: Minute) -> Bool {
  (every i in before.size..after.size {
    if all_begin_by(before, now) and is_moved_in(after[i]) {
      is_first_empty(before, after[i].step.vessel, vessels_at(job, after[i].stage), now)
    }
  })
    and every i, stay in before {
      if stay.exit is none and after.get(i)?.exit is some(exit) and exit.span.to <= now {
        before.size < after.size and after[before.size].step.vessel == stay.step.vessel
      }
    }
}

spec fn all_begin_by(stays: [Stay], now: Minute) -> Bool {
  every stay in stays {
    stay.entry.from <= now and (stay.exit?.span.from else now) <= now
  }
}

spec fn no_needless_wait_before(stays: [Stay], pumps: Int, jobs: [Job], now: Minute) -> Bool {
  every job in jobs {
    every minute: Minute {
      if minute < now { waits_only_if_blocked(stays, pumps, job, minute) }
    }
  }
}

// All that `run` claims is true so far, and no move has been made after `now`.
spec fn is_played_to(now: Minute, timeline: Timeline, jobs: [Job], progress: [Progress]) -> Bool {
  now >= 0
    and progress.size == jobs.size
    and has_no_repeats(timeline.stays)
    and (every stay in timeline.stays {
      any job in jobs { job.batch == stay.batch }
    })
    and (every i, job in jobs { is_at(timeline.stays, job, progress[i]) })
    and all_begin_by(timeline.stays, now)
    and no_needless_wait_before(timeline.stays, timeline.pumps_idle_from.size, jobs, now)
}

// The clock can go forward to the soonest move, since every job is blocked until then.
proof fn plant_is_still_until(
  soonest: Minute,
  now: Minute,
  timeline: Timeline,
  jobs: [Job],
  progress: [Progress],
  index: Size,
) {
  require is_played_to(now, timeline, jobs, progress) and index < jobs.size
  require move_time(timeline, jobs[index], progress[index]) == soonest
  require every i, job in jobs {
    if move_time(timeline, job, progress[i]) is some(minute) { soonest <= minute }
  }

  require fit_a_plan(jobs)
  claim is_played_to(soonest, timeline, jobs, progress)

  // A transfer and the work after it take at most a week each, so the clock can't overflow.
  claim soonest <= now + 2 * minutes_a_week

  is_free_to_move(timeline, jobs[index], progress[index], soonest)

  // Moves are made in order of time.
  prove now <= soonest
  prove every i, job in jobs {
    every minute: Minute {
      if now <= minute < soonest {
        waits_only_if_blocked(timeline.stays, timeline.pumps_idle_from.size, job, minute)
      }
    }
  } by {
    is_blocked_until_it_moves(timeline, job, progress[i], minute)
  }
}

// One job's move disturbs no other job, and no earlier minute.
proof fn move_is_played(
  now: Minute,
  before: Timeline,
  after: Timeline,
  jobs: [Job],
  was: [Progress],
  progress: [Progress],
  index: Size,
) {
  require is_played_to(now, before, jobs, was) and are_distinct(jobs) and index < jobs.size
  require only_moves(before.stays, after.stays, jobs[index].batch, now)
  require after.pumps_idle_from.size == before.pumps_idle_from.size and has_no_repeats(after.stays)
  require progress.size == was.size
    and every i in 0..was.size { i == index or progress[i] == was[i] }
  require is_at(after.stays, jobs[index], progress[index])
  claim is_played_to(now, after, jobs, progress)

  spec (batch, pumps) = (jobs[index].batch, before.pumps_idle_from.size)
  prove every i, job in jobs {
    if i != index { is_at(after.stays, job, progress[i]) }
  } by {
    others_stay_put(before.stays, after.stays, batch, now, job, progress[i])
  }

  prove every job in jobs {
    every minute: Minute {
      if minute < now { waits_only_if_blocked(after.stays, pumps, job, minute) }
    }
  } by {
    the_past_is_kept(before.stays, after.stays, batch, now, pumps, job, minute)
  }
}

// A vessel that was passed over for being full is still full at that minute after a move.
proof fn choices_are_kept(now: Minute, before: [Stay], after: [Stay], jobs: [Job], index: Size) {
  require are_distinct(jobs) and index < jobs.size and all_begin_by(before, now)
  require only_moves(before, after, jobs[index].batch, now)
  require chooses_the_first_empty(before, after, jobs[index], now)
  require every job in jobs { takes_the_first_empty(before, job) }
  claim every job in jobs { takes_the_first_empty(after, job) }
}

proof fn others_stay_put(
  before: [Stay],
  after: [Stay],
  batch: BatchId,
  now: Minute,
  job: Job,
  progress: Progress,
) {
  require only_moves(before, after, batch, now)
    and job.batch != batch
    and is_at(before, job, progress)
  claim is_at(after, job, progress)
}

// A move changes nothing about the minutes before it.
proof fn the_past_is_kept(
  before: [Stay],
  after: [Stay],
  batch: BatchId,
  now: Minute,
  pumps: Int,
  job: Job,
  minute: Minute,
) {
  require only_moves(before, after, batch, now) and minute < now
  require waits_only_if_blocked(before, pumps, job, minute)
  claim waits_only_if_blocked(after, pumps, job, minute)

  prove every vessel: VesselId {
    if is_full(before, vessel, minute) { is_full(after, vessel, minute) }
  }

  prove every pump in 0..pumps {
    if is_pumping(before, pump, minute) { is_pumping(after, pump, minute) }
  }
}

// From the latest move until a job's own, something is in its way.
proof fn is_blocked_until_it_moves(
  timeline: Timeline,
  job: Job,
  progress: Progress,
  minute: Minute,
) {
  require is_at(timeline.stays, job, progress)
    and has_no_repeats(timeline.stays)
    and minute >= 0
    and all_begin_by(timeline.stays, minute)
  require if move_time(timeline, job, progress) is some(later) { minute < later }
  claim waits_only_if_blocked(timeline.stays, timeline.pumps_idle_from.size, job, minute)
}

// At a job's time to move, nothing is in its way. So that time can't already have passed.
proof fn is_free_to_move(timeline: Timeline, job: Job, progress: Progress, minute: Minute) {
  require is_at(timeline.stays, job, progress) and move_time(timeline, job, progress) == minute
  claim not waits_only_if_blocked(timeline.stays, timeline.pumps_idle_from.size, job, minute)
}

spec fn moves_made(progress: [Progress]) -> Int { progress.sum(it => Int(it.stage)) }

proof fn moves_are_few(stays: [Stay], jobs: [Job], progress: [Progress]) {
  require fit_a_plan(jobs) and progress.size == jobs.size
  require every i, job in jobs { is_at(stays, job, progress[i]) }
  claim moves_made(progress) <= max_batches * (max_stages + 1)
}
