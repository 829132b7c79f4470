// What's true of the plant between one move and the next.
part of schedule

// A job's progress is what the stays show.
spec fn is_at(stays: [Stay], job: Job, progress: Progress) -> Bool {
  has_made(stays, job, progress.stage)
    and progress.is_canned == (job.steps.is_empty() or progress.stage > job.steps.size)
    and match progress.stay {
      some(i) => i < stays.size
        and stays[i].batch == job.batch
        and stays[i].stage == progress.stage - 1
        and stays[i].ready == progress.ready
      none =>
        progress.stage == job.steps.size + 1 or (progress.stage == 0 and progress.ready == job.due)
    }
}

// Only this batch's stays have been ended or added.
spec fn only_moves(before: [Stay], after: [Stay], batch: BatchId) -> Bool {
  before.size <= after.size
    and (every i, stay in before {
      after[i] == stay
        or (stay.batch == batch
          and stay.exit is none
          and after[i] == Stay { ..stay, exit: after[i].exit })
    })
    and every i in before.size..after.size { after[i].batch == batch }
}

proof fn others_stay_put(
  before: [Stay],
  after: [Stay],
  batch: BatchId,
  job: Job,
  progress: Progress,
) {
  require only_moves(before, after, batch) and job.batch != batch and is_at(before, job, progress)
  claim is_at(after, job, progress)
}
