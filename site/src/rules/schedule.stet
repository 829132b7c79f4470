// Plays batches through the plant, by always making whichever move can begin soonest.
import ./timeline { Step, Timeline }
import ./units { BatchId, Minute, VesselId }

pub data Job { batch: BatchId, due: Minute, steps: List<Step> }

// A wait that never ends: `stage` needs `vessel`, and `holder` never leaves it.
pub data Stall { stage: Int, vessel: VesselId, holder: BatchId, since: Minute }

pub data Schedule { timeline: Timeline, stalls: Map<BatchId, Stall> }

// Where a job has got to. `stay` is none until it starts, and `stage` is the one that it does next.
data Progress { stay: Size? = none, stage: Size = 0, ready: Minute, is_canned: Bool = false }

pub fn run(jobs: [Job], pumps: Size) -> Schedule {
  proved require pumps > 0

  var timeline = Timeline(pumps)
  var progress = jobs.map(job => Progress { ready: job.due, is_canned: job.steps.is_empty() })
  while next_to_move(timeline, jobs, progress) is some(index) {
    advance(edit timeline, jobs[index], edit progress[index])
  }

  var stalls = Map<BatchId, Stall>()
  for index, job in jobs {
    if not progress[index].is_canned { stalls[job.batch] = stall(timeline, job, progress[index]) }
  }

  Schedule { timeline, stalls }
}

fn move_time(timeline: Timeline, job: Job, progress: Progress) -> Minute? {
  if progress.is_canned { return none }

  match progress.stay {
    some(stay) => timeline.exit_time(stay, job.steps.get(progress.stage))
    none => timeline.empty_from(job.steps[0].vessel, job.due)
  }
}

// In a tie, a mix that's already in a vessel goes before a new batch, since only it can spoil.
// After that, the one that has waited longest goes first, and then the one that's listed first.
fn next_to_move(timeline: Timeline, jobs: [Job], progress: [Progress]) -> Size? {
  var first: (Minute, Bool, Minute, Size)? = none
  for index, job in jobs {
    minute = move_time(timeline, job, progress[index]) else continue
    turn = (minute, progress[index].stay is none, progress[index].ready, index)
    if first is some(earlier) and earlier < turn { continue }
    first = turn
  }

  first.map(turn => turn.3)
}

fn advance(edit timeline: Timeline, job: Job, edit progress: Progress) {
  progress.stay = match progress.stay {
    some(stay) => timeline.move_on(stay, job.steps.get(progress.stage))
    none => timeline.start(job.batch, job.steps[0], job.due)
  }

  progress.stage += 1
  match progress.stay {
    some(stay) => progress.ready = timeline.stays[stay].ready
    none => progress.is_canned = true
  }
}

fn stall(timeline: Timeline, job: Job, progress: Progress) -> Stall {
  vessel = job.steps[progress.stage].vessel
  holder = timeline.holder(vessel) else panic("a batch stopped although its next vessel is free")
  Stall { stage: progress.stage, vessel, holder, since: progress.ready }
}
