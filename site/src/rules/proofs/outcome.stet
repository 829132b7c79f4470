// Carries what's proved of jobs, and of a map of waits, over to the plan and its stays.
part of outcome

spec fn is_planned_job(plan: Plan, job: Job) -> Bool {
  plan.batches.get(job.batch) is some(batch)
    and plan.recipes.get(batch.recipe) is some(made)
    and job.due == batch.due
    and job.steps.size == made.stages.size
    and every i, step in job.steps {
      step.vessels == planned_vessels(plan, job.batch, i)
        and step.vessels.size > 0
        and step.work == made.stages[i].work
        and step.transfer == made.stages[i].transfer
    }
}

spec fn are_circles_of(waits: Waits, found: [Circle]) -> Bool {
  found.map(circle => circle.batches) == circles.find(waits) and every circle in found {
    circle.batches.first() is some(member) and every id: BatchId {
      circle.behind.has(id) == (not circle.batches.has(id) and leads_to(waits, id, member))
    }
  }
}

spec fn are_the_real_waits(plan: Plan, stays: [Stay], waits: Waits) -> Bool {
  every id: BatchId {
    every holder: BatchId {
      (waits.get(id) is some(holders) and holders.has(holder)) == waits_on(plan, stays, id, holder)
    }
  }
}

proof fn stalls_give_the_real_waits(
  plan: Plan,
  stays: [Stay],
  stalls: Map<BatchId, Stall>,
  waits: Waits,
) {
  require has_only_planned_stays(plan, stays) and leaves_nothing_out(plan, stays, stalls)
  require stalls_are_real(plan, stays, stalls)
  require every minute: Minute { no_vessel_holds_two(stays, minute) }
  require every id: BatchId { waits.get(id) == stalls.get(id)?.holders }
  claim are_the_real_waits(plan, stays, waits)
  claim are_all_stuck(waits)

  // Only one batch is left in a vessel, so a stall names all that its batch waits on.
  prove every a in stays {
    every b in stays {
      if a.step.vessel == b.step.vessel and a.exit is none and b.exit is none { a == b }
    }
  } by {
    prove no_vessel_holds_two(stays, max(a.entry.from, b.entry.from))
  }
}

proof fn real_waits_give_the_real_circles(
  plan: Plan,
  stays: [Stay],
  waits: Waits,
  found: [Circle],
) {
  require are_all_stuck(waits)
  require are_the_real_waits(plan, stays, waits) and are_circles_of(waits, found)
  claim reports_every_circle(plan, stays, found)
  claim every circle in found { lists_those_behind(plan, stays, circle) }

  prove every batches: List<BatchId> {
    wait_only_on_each_other(plan, stays, batches) == is_closed(waits, batches)
  }

  prove every id, holders in waits { waits_on(plan, stays, id, holders[0]) }
  prove every batches: List<BatchId> {
    is_circular_wait(plan, stays, batches) == is_circle(waits, batches)
  }

  prove every batches: List<BatchId> {
    if is_circular_wait(plan, stays, batches) {
      any circle in found { have_same_batches(circle.batches, batches) }
    }
  } by {
    circles.every_circle_is_found(waits, batches)
  }
}

proof fn circles_name_just_the_stuck(waits: Waits, found: [Circle]) {
  require are_circles_of(waits, found) and are_all_stuck(waits)
  claim every id: BatchId {
    waits.has(id) == any circle in found { circle.batches.has(id) or circle.behind.has(id) }
  }

  prove every circle in found {
    every id in circle.behind { waits.has(id) }
  } by {
    if not waits.has(id) { circles.only_the_stuck_wait(waits, id, circle.batches[0]) }
  }

  prove every id, _ in waits {
    any circle in found { circle.batches.has(id) or circle.behind.has(id) }
  } by {
    circles.every_wait_leads_to_a_circle(waits, id)
  }
}

proof fn planned_vessels_are_able(plan: Plan, stays: [Stay]) {
  require has_only_planned_stays(plan, stays)
  claim uses_only_able_vessels(plan, stays)
}

proof fn planned_vessels_are_in_service(
  plan: Plan,
  stays: [Stay],
  listed: [Holdup],
  stalls: Map<BatchId, Stall>,
) {
  require has_only_planned_stays(plan, stays) and stalls_are_real(plan, stays, stalls)
  require every holdup in listed {
    holdup.wants == planned_vessels(plan, holdup.batch, holdup.stage + 1)
  }

  claim keeps_to_vessels_in_service(plan, stays, listed, stalls)

  prove every batch: BatchId {
    every stage: Int {
      every id in planned_vessels(plan, batch, stage) { plan.vessels.get(id)?.in_service == true }
    }
  }
}

proof fn order_is_ignored(plan: Plan, played: [Stay], sorted: [Stay]) {
  require (every stay in played { sorted.has(stay) }) and every stay in sorted { played.has(stay) }
  require every minute: Minute { has_no_needless_wait(plan, played, minute) }
  require takes_the_topmost(plan, played)
  claim every minute: Minute { has_no_needless_wait(plan, sorted, minute) }
  claim takes_the_topmost(plan, sorted)

  prove every minute: Minute {
    every vessel: VesselId {
      is_full(played, vessel, minute) == is_full(sorted, vessel, minute)
    }
  }
}
