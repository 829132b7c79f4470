// How claims read a list of stays. None of this runs, and none of it depends on the list's order.
import ./timeline { Stay }
import ./units { BatchId, Minute, VesselId }

pub spec fn has_stay(stays: [Stay], batch: BatchId, stage: Int) -> Bool {
  any stay in stays { stay.batch == batch and stay.stage == stage }
}

pub spec fn has_no_repeats(stays: [Stay]) -> Bool {
  every j, later in stays {
    every i in 0..j {
      stays[i].batch != later.batch or stays[i].stage != later.stage
    }
  }
}

// The batch is in the vessel, and never leaves it.
pub spec fn is_left_in(stays: [Stay], batch: BatchId, vessel: VesselId) -> Bool {
  any stay in stays {
    stay.batch == batch and stay.step.vessel == vessel and stay.exit is none
  }
}

pub spec fn are_left_in(stays: [Stay], batches: [BatchId], vessels: [VesselId]) -> Bool {
  batches.size == vessels.size
    and every i, vessel in vessels { is_left_in(stays, batches[i], vessel) }
}

pub spec fn is_full(stays: [Stay], vessel: VesselId, minute: Minute) -> Bool {
  any stay in stays { stay.step.vessel == vessel and stay.occupies(minute) }
}

pub spec fn are_full(stays: [Stay], vessels: [VesselId], minute: Minute) -> Bool {
  vessels.size > 0 and every vessel in vessels { is_full(stays, vessel, minute) }
}

pub spec fn is_pumping(stays: [Stay], pump: Int, minute: Minute) -> Bool {
  any stay in stays {
    stay.exit is some(exit) and exit.pump == pump and exit.span.has(minute)
  }
}

pub spec fn has_started(stays: [Stay], batch: BatchId, minute: Minute) -> Bool {
  any stay in stays {
    stay.batch == batch and stay.stage == 0 and stay.entry.from <= minute
  }
}

// Its work is done, and it hasn't begun to leave.
pub spec fn is_waiting(stay: Stay, minute: Minute) -> Bool {
  stay.ready <= minute and (if stay.exit is some(exit) { minute < exit.span.from } else { true })
}

pub spec fn waits_over(stay: Stay, minutes: Int) -> Bool {
  if stay.exit is some(exit) { exit.span.from - stay.ready > minutes } else { true }
}

// It needs a transfer, and every vessel that would do is full or every pump is busy. `next` is
// empty for the filling line.
pub spec fn is_blocked(
  stays: [Stay],
  pumps: Int,
  stay: Stay,
  next: [VesselId],
  minute: Minute,
) -> Bool {
  not next.has(stay.step.vessel)
    and (are_full(stays, next, minute)
      or every pump in 0..pumps { is_pumping(stays, pump, minute) })
}

// The vessel is one of these, and all those ahead of it are full.
pub spec fn is_first_empty(
  stays: [Stay],
  vessel: VesselId,
  vessels: [VesselId],
  minute: Minute,
) -> Bool {
  any place in 0..vessels.size {
    vessels[place] == vessel and every ahead in 0..place { is_full(stays, vessels[ahead], minute) }
  }
}

// It was charged or pumped in, and isn't a later stage in the vessel that its mix was in.
pub spec fn is_moved_in(stay: Stay) -> Bool { stay.stage == 0 or stay.entry.from < stay.entry.to }
