// The rules that an Outcome keeps, in terms of the plan and of the stays that the page draws. They
// read the plan for themselves, so a slip in turning it into jobs can't hide in both.
import ./circles { have_same_batches, is_among }
import ./holdups { Holdup }
import ./outcome { Circle, Outcome }
import ./plan { Plan }
import ./reading {
  are_full, are_left_in, has_no_repeats, has_started, has_stay, is_blocked, is_first_empty,
  is_moved_in, is_left_in, is_waiting, waits_over,
}
import ./recipe { Stage }
import ./schedule { Stall }
import ./timeline { Stay, follows, is_fully_worked, share_a_pump }
import ./units { BatchId, Minute, VesselId }

pub spec fn planned_stage(plan: Plan, stay: Stay) -> Stage? {
  batch = try plan.batches.get(stay.batch)
  made = try plan.recipes.get(batch.recipe)
  made.stages.get(stay.stage)
}

pub spec fn is_able(plan: Plan, vessel: VesselId, stage: Stage) -> Bool {
  plan.vessels.get(vessel)?.kind == stage.kind
    and plan.vessels[vessel].in_service
    and (if stage.limited_to is some(limit) { limit.has(vessel) } else { true })
}

// The vessels that would do for a stage: the one that it's pinned to, or else all that are able, in
// the chart's order. There are none after a batch's last stage.
pub spec fn planned_vessels(plan: Plan, id: BatchId, stage: Int) -> [VesselId] {
  batch = plan.batches.get(id) else return []
  made = plan.recipes.get(batch.recipe) else return []
  needed = made.stages.get(stage) else return []
  if batch.route[stage] is some(pin) { return [pin] }
  plan.vessels.keys().filter(vessel => is_able(plan, vessel, needed))
}

// Each stay is a different stage of the plan, in a vessel that would do and for that stage's times,
// and isn't early.
pub spec fn has_only_planned_stays(plan: Plan, stays: [Stay]) -> Bool {
  has_no_repeats(stays) and every stay in stays {
    planned_stage(plan, stay) is some(stage)
      and planned_vessels(plan, stay.batch, stay.stage).has(stay.step.vessel)
      and stay.step.work == stage.work
      and stay.step.transfer == stage.transfer
      and plan.batches[stay.batch].due <= stay.entry.from
      and is_fully_worked(stay)
  }
}

// Rule 5.
pub spec fn uses_only_able_vessels(plan: Plan, stays: [Stay]) -> Bool {
  every stay in stays {
    planned_stage(plan, stay) is some(stage) and is_able(plan, stay.step.vessel, stage)
  }
}

// Rule 6. Nor does a batch wait for such a vessel.
pub spec fn keeps_to_vessels_in_service(
  plan: Plan,
  stays: [Stay],
  listed: [Holdup],
  stalls: Map<BatchId, Stall>,
) -> Bool {
  every id, vessel in plan.vessels {
    vessel.in_service
      or ((every stay in stays { stay.step.vessel != id })
        and (every holdup in listed { not holdup.wants.has(id) })
        and every _, stall in stalls { not stall.vessels.has(id) })
  }
}

// A mix that moves takes the topmost vessel that would do, and that's empty at that minute.
pub spec fn takes_the_topmost(plan: Plan, stays: [Stay]) -> Bool {
  every stay in stays {
    if is_moved_in(stay) {
      is_first_empty(
        stays,
        stay.step.vessel,
        planned_vessels(plan, stay.batch, stay.stage),
        stay.entry.from,
      )
    }
  }
}

// A batch does all its stages, or all those before its stall. It leaves each vessel but the one
// that it stalls in.
pub spec fn leaves_nothing_out(plan: Plan, stays: [Stay], stalls: Map<BatchId, Stall>) -> Bool {
  (every id, batch in plan.batches {
    every stage in 0..(stalls.get(id)?.stage else batch.route.size) { has_stay(stays, id, stage) }
  })
    and every stay in stays {
      match stalls.get(stay.batch) {
        some(stall) =>
          stay.stage < stall.stage and (stay.exit is none) == (stay.stage + 1 == stall.stage)
        none => stay.exit is not none
      }
    }
}

// A stall is for the vessels that would do next, each of which another batch never leaves. It dates
// from when the batch was due, or from when its work was done.
pub spec fn stalls_are_real(plan: Plan, stays: [Stay], stalls: Map<BatchId, Stall>) -> Bool {
  every id, stall in stalls {
    planned_vessels(plan, id, stall.stage) == stall.vessels
      and stall.vessels.size > 0
      and are_left_in(stays, stall.holders, stall.vessels)
      and not stall.holders.has(id)
      and (if stall.stage == 0 {
        stall.since == plan.batches[id].due
      } else {
        any stay in stays {
          stay.batch == id and stay.stage == stall.stage - 1 and stay.ready == stall.since
        }
      })
  }
}

// Rule 1.
pub spec fn no_vessel_holds_two(stays: [Stay], minute: Minute) -> Bool {
  every a in stays {
    every b in stays {
      if a.step.vessel == b.step.vessel and a.occupies(minute) and b.occupies(minute) { a == b }
    }
  }
}

// Rule 2. A stage is left over the very minutes that the next is entered, and no stage but the
// first is entered in any other way.
pub spec fn transfers_join_stages(plan: Plan, stays: [Stay]) -> Bool {
  every stay in stays {
    (if stay.stage == 0 {
      stay.entry.from == stay.entry.to
    } else {
      any earlier in stays { earlier.exit is some(exit) and follows(stay, earlier, exit) }
    })
      and (if stay.exit is some(exit)
          and planned_vessels(plan, stay.batch, stay.stage + 1).size > 0 {
            any next in stays { follows(next, stay, exit) }
          } else {
            true
          })
  }
}

// Rule 2. A mix stays put if its vessel would do for its next stage. Otherwise it has one of the
// plant's pumps to itself for its whole transfer.
pub spec fn transfers_have_pumps(plan: Plan, stays: [Stay]) -> Bool {
  every stay in stays {
    if stay.exit is some(exit) {
      if planned_vessels(plan, stay.batch, stay.stage + 1).has(stay.step.vessel) {
        exit.pump is none and exit.span.to == exit.span.from
      } else {
        exit.pump is some(pump)
          and pump < plan.pumps
          and exit.span.to == exit.span.from + stay.step.transfer
          and every other in stays { other == stay or not share_a_pump(stay, other) }
      }
    }
  }
}

// Rule 3. A batch that's due only waits while every vessel that would do is full, and a finished
// mix only waits while that's so or every pump is busy.
pub spec fn has_no_needless_wait(plan: Plan, stays: [Stay], minute: Minute) -> Bool {
  (every id, batch in plan.batches {
    minute < batch.due
      or has_started(stays, id, minute)
      or are_full(stays, planned_vessels(plan, id, 0), minute)
  })
    and every stay in stays {
      if is_waiting(stay, minute) {
        is_blocked(
          stays,
          plan.pumps,
          stay,
          planned_vessels(plan, stay.batch, stay.stage + 1),
          minute,
        )
      }
    }
}

// The holdup is this stay's wait. It's flagged just if the mix is still waiting once its stage's
// limit has run out.
pub spec fn describes(plan: Plan, holdup: Holdup, stay: Stay) -> Bool {
  (holdup.batch, holdup.stage, holdup.vessel) == (stay.batch, stay.stage, stay.step.vessel)
    and holdup.wants == planned_vessels(plan, stay.batch, stay.stage + 1)
    and holdup.from == stay.ready
    and holdup.to == stay.exit?.span.from
    and planned_stage(plan, stay) is some(stage)
    and holdup.hold_limit == stage.hold_limit
    and (if stage.hold_limit is some(limit) and waits_over(stay, limit) {
      holdup.expiry is some(minute) and minute - stay.ready == limit
    } else {
      holdup.expiry is none
    })
}

pub spec fn lists_every_holdup(plan: Plan, stays: [Stay], listed: [Holdup]) -> Bool {
  (every stay in stays {
    if waits_over(stay, 0) {
      any holdup in listed { describes(plan, holdup, stay) }
    }
  })
    and every holdup in listed {
      any stay in stays { waits_over(stay, 0) and describes(plan, holdup, stay) }
    }
}

// A batch never gets as far as some stage, and the holder never leaves a vessel that would do.
pub spec fn waits_on(plan: Plan, stays: [Stay], id: BatchId, holder: BatchId) -> Bool {
  (not has_stay(stays, id, 0)
      and any first in planned_vessels(plan, id, 0) { is_left_in(stays, holder, first) })
    or any stay in stays {
      stay.batch == id
        and stay.exit is none
        and any next in planned_vessels(plan, id, stay.stage + 1) {
          is_left_in(stays, holder, next)
        }
    }
}

pub spec fn wait_only_on_each_other(plan: Plan, stays: [Stay], group: [BatchId]) -> Bool {
  every id in group {
    every holder: BatchId {
      if waits_on(plan, stays, id, holder) { group.has(holder) }
    }
  }
}

// A group of stuck batches that wait only on each other, with no smaller such group inside it.
pub spec fn is_circular_wait(plan: Plan, stays: [Stay], batches: [BatchId]) -> Bool {
  batches.size > 0
    and (every id in batches {
      any holder: BatchId { waits_on(plan, stays, id, holder) }
    })
    and wait_only_on_each_other(plan, stays, batches)
    and every inner: List<BatchId> {
      if inner.size > 0
          and is_among(inner, batches)
          and wait_only_on_each_other(plan, stays, inner) {
        is_among(batches, inner)
      }
    }
}

// Rule 4. Each circle that's reported is a circular wait, and each circular wait is reported with
// all its batches. It's reported once, since it's written from its lowest.
pub spec fn reports_every_circle(plan: Plan, stays: [Stay], reported: [Circle]) -> Bool {
  (every circle in reported {
    is_circular_wait(plan, stays, circle.batches)
      and circle.batches.all_distinct(batch => batch)
      and every batch in circle.batches { circle.batches[0] <= batch }
  })
    and reported.all_distinct(circle => circle.batches.first())
    and every batches: List<BatchId> {
      if is_circular_wait(plan, stays, batches) {
        any circle in reported { have_same_batches(circle.batches, batches) }
      }
    }
}

// Rule 4. Those behind a circle are just the other batches whose waits lead into it. That is, any
// group that has one of them, and all whom its batches wait on, reaches the circle.
pub spec fn lists_those_behind(plan: Plan, stays: [Stay], circle: Circle) -> Bool {
  circle.batches.first() is some(member) and every id: BatchId {
    circle.behind.has(id)
      == (not circle.batches.has(id) and every group: List<BatchId> {
        if group.has(id) and wait_only_on_each_other(plan, stays, group) { group.has(member) }
      })
  }
}

pub spec fn closes_with_its_last_stall(stalls: Map<BatchId, Stall>, circle: Circle) -> Bool {
  (any id in circle.batches { stalls.get(id)?.since == circle.closes_at })
    and every id in circle.batches {
      if stalls.get(id) is some(stall) { stall.since <= circle.closes_at }
    }
}

// How far a mix is held past its stage's limit. This is none if it's past it for good.
pub spec fn past_its_limit(plan: Plan, stay: Stay) -> Int? {
  limit = planned_stage(plan, stay)?.hold_limit else return 0
  exit = try stay.exit
  max(0, exit.span.from - stay.ready - limit)
}

// The stay is past its limit, and by more than the same stage was, if that was reached at all.
pub spec fn is_further_past(before: Plan, earlier: [Stay], after: Plan, stay: Stay) -> Bool {
  past_its_limit(after, stay) is some(now) and now > 0 and every other in earlier {
    if other.batch == stay.batch and other.stage == stay.stage {
      past_its_limit(before, other) is some(was) and was < now
    }
  }
}

// A change harms a batch that's already in the plan if it gets stuck when it wasn't, or if it
// finishes and at some stage goes further past its hold limit than before.
pub spec fn is_harmed(before: Plan, after: Plan, id: BatchId) -> Bool {
  (was, now) = (Outcome(before), Outcome(after))
  before.batches.has(id)
    and (if now.stalls.has(id) {
      not was.stalls.has(id)
    } else {
      any stay in now.stays {
        stay.batch == id and is_further_past(before, was.stays, after, stay)
      }
    })
}
