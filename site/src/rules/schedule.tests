// A job whose stages all take 30 minutes, and whose transfers take 10.
fn job_among(batch: BatchId, due: Minute, choices: [List<VesselId>]) -> Job {
  Job { batch, due, steps: choices.map(vessels => Need { vessels, work: 30, transfer: 10 }) }
}

fn job(batch: BatchId, due: Minute, route: [VesselId]) -> Job {
  job_among(batch, due, route.map(vessel => [vessel]))
}

fn vessels_used(schedule: Schedule, batch: BatchId) -> List<VesselId> {
  schedule.timeline.stays.filter(stay => stay.batch == batch).map(stay => stay.step.vessel)
}

fn entries(schedule: Schedule, batch: BatchId) -> List<Minute> {
  schedule.timeline.stays.filter(stay => stay.batch == batch).map(stay => stay.entry.from)
}

test "a finished mix keeps its vessel until the next is empty, and so holds up the batch behind" {
  schedule = run([job(1, 20, [2]), job(2, 0, [1, 2]), job(3, 10, [1])], 2)
  expect entries(schedule, 2) == [0, 60]
  expect entries(schedule, 3) == [70]
  expect schedule.stalls.is_empty()
}

test "a waiting mix gets a vessel before a new batch that has waited longer" {
  schedule = run([job(1, 0, [2]), job(2, 5, [2]), job(3, 0, [1, 2])], 1)
  expect entries(schedule, 3) == [0, 40]
  expect entries(schedule, 2) == [90]
}

test "two batches that want each other's vessels stall" {
  schedule = run([job(1, 0, [1, 2]), job(2, 5, [2, 1])], 2)
  expect schedule.stalls.get(1) == Stall { stage: 1, vessels: [2], holders: [2], since: 30 }
  expect schedule.stalls.get(2) == Stall { stage: 1, vessels: [1], holders: [1], since: 35 }
}

test "a mix stays in a vessel that would do, though an earlier one is empty" {
  schedule = run([job_among(1, 0, [[2], [1, 2]])], 1)
  expect vessels_used(schedule, 1) == [2, 2] and entries(schedule, 1) == [0, 30]
}

test "the vessel is chosen when the pump is free, and not when the work is done" {
  // Vessel 1 is being emptied from minute 30 to 40, and vessel 2 is empty all along.
  schedule = run([job(1, 0, [1]), job_among(2, 5, [[3], [1, 2]])], 1)
  expect vessels_used(schedule, 2) == [3, 1] and entries(schedule, 2) == [5, 40]
}

expect run([], 1).timeline.stays.is_empty()

// The numbers are small so that ties, holdups and circles are all common.
type Few = Int where 1 <= it <= 4
data SmallStep { vessel: Few, others: List<Few>, work: Few, transfer: Few }
data SmallJob { due: Few, first: SmallStep, rest: List<SmallStep> }

fn jobs_of(small_jobs: [SmallJob]) -> List<Job> {
  var jobs = List<Job>()
  for batch, small in small_jobs[..min(small_jobs.size, 7)] {
    var steps = List<Need>()
    for step in [small.first] + small.rest[..min(small.rest.size, 3)] {
      var vessels: List<VesselId> = [step.vessel]
      for other in step.others[..step.others.size % 3] {
        if not vessels.has(other) { vessels.push(other) }
      }

      steps.push(Need { vessels, work: step.work, transfer: step.transfer })
    }

    jobs.push(Job { batch, due: small.due * small.due, steps })
  }

  jobs
}

// A batch in the model has the vessels in `holds`, and has a pump until `pumped_by`.
data Modeled {
  holds: List<VesselId> = [],
  pumped_by: Minute = 0,
  ready: Minute,
  moves: List<Minute> = [],
  steps: List<Step> = [],
}

// A plain model, which looks at the plant once a minute and lets every batch move that can.
fn model(jobs: [Job], pumps: Int) -> List<Modeled> {
  var batches = jobs.map(it => Modeled { ready: it.due })
  for now in 0..260 {
    for index, it in jobs {
      if batches[index].pumped_by != now or batches[index].moves.is_empty() { continue }
      reached = copy batches[index].steps.get(batches[index].moves.size - 1)
      batches[index].holds.retain(vessel => vessel == reached?.vessel)
    }

    turns = List
      .filled_by(jobs.size, index => index)
      .sorted_by(index => (batches[index].moves.is_empty(), batches[index].ready))
    for index in turns {
      stage = batches[index].moves.size
      if stage > jobs[index].steps.size or batches[index].ready > now { continue }
      next = jobs[index].steps.get(stage)
      suited = next?.vessels else []
      own = suited.first_where(vessel => batches[index].holds.has(vessel))
      empty = suited.first_where(vessel => not batches.any(other => other.holds.has(vessel)))
      chosen = if own is none { empty } else { own }
      needs_pump = stage > 0 and own is none
      if next is not none and chosen is none { continue }
      if needs_pump and batches.count(other => other.pumped_by > now) == pumps { continue }

      edit batch = batches[index]
      batch.moves.push(now)
      if needs_pump {
        batch.pumped_by = now + jobs[index].steps[stage - 1].transfer
      }

      if next is some(step) and chosen is some(vessel) {
        batch.holds.push(vessel)
        batch.steps.push(Step { vessel, work: step.work, transfer: step.transfer })
        batch.ready = max(now, batch.pumped_by) + step.work
      }
    }
  }

  batches
}

fn expect_as_modeled(jobs: [Job], pumps: Few) {
  schedule = run(jobs, pumps)
  modeled = model(jobs, pumps)

  for batch, expected in modeled {
    stays = schedule.timeline.stays.filter(stay => stay.batch == batch)
    var moves = entries(schedule, batch)
    if stays.last()?.exit is some(exit) { moves.push(exit.span.from) }
    expect moves == expected.moves
    expect stays.map(stay => stay.step) == expected.steps
    expect schedule.stalls.has(batch) == (moves.size <= jobs[batch].steps.size)

    if schedule.stalls.get(batch) is some(stalled) {
      expect stalled.since == expected.ready
      expect stalled.vessels == jobs[batch].steps[moves.size].vessels
      for i, vessel in stalled.vessels { expect modeled[stalled.holders[i]].holds.has(vessel) }
    }
  }
}

test "every move is made when and where a minute-by-minute model makes it" (
  small_jobs: List<SmallJob>,
  pumps: Few,
) {
  jobs = jobs_of(small_jobs)
  expect_as_modeled(jobs, pumps)

  var pinned = copy jobs
  for edit it in pinned {
    for edit need in it.steps { need.vessels.truncate(1) }
  }

  expect_as_modeled(pinned, pumps)
}
