// How claims read a list of stays. None of this runs, and none of it depends on the list's order.
import ./timeline { Stay }
import ./units { BatchId, Minute, VesselId }

pub spec fn has_stay(stays: [Stay], batch: BatchId, stage: Int) -> Bool {
  any stay in stays { stay.batch == batch and stay.stage == stage }
}

pub spec fn has_no_repeats(stays: [Stay]) -> Bool {
  every j, later in stays {
    every i in 0..j {
      stays[i].batch != later.batch or stays[i].stage != later.stage
    }
  }
}

// The batch is in the vessel, and never leaves it.
pub spec fn is_left_in(stays: [Stay], batch: BatchId, vessel: VesselId) -> Bool {
  any stay in stays {
    stay.batch == batch and stay.step.vessel == vessel and stay.exit is none
  }
}

pub spec fn is_full(stays: [Stay], vessel: VesselId, minute: Minute) -> Bool {
  any stay in stays { stay.step.vessel == vessel and stay.occupies(minute) }
}

pub spec fn is_pumping(stays: [Stay], pump: Int, minute: Minute) -> Bool {
  any stay in stays {
    stay.exit is some(exit) and exit.pump == pump and exit.span.has(minute)
  }
}

pub spec fn has_started(stays: [Stay], batch: BatchId, minute: Minute) -> Bool {
  any stay in stays {
    stay.batch == batch and stay.stage == 0 and stay.entry.from <= minute
  }
}

// Its work is done, and it hasn't begun to leave.
pub spec fn is_waiting(stay: Stay, minute: Minute) -> Bool {
  stay.ready <= minute and (if stay.exit is some(exit) { minute < exit.span.from } else { true })
}

pub spec fn waits_over(stay: Stay, minutes: Int) -> Bool {
  if stay.exit is some(exit) { exit.span.from - stay.ready > minutes } else { true }
}

// It needs a transfer, and its next vessel is full or every pump is busy. `next` is none for the
// filling line.
pub spec fn is_blocked(
  stays: [Stay],
  pumps: Int,
  stay: Stay,
  next: VesselId?,
  minute: Minute,
) -> Bool {
  next != stay.step.vessel
    and ((next is some(vessel) and is_full(stays, vessel, minute))
      or every pump in 0..pumps { is_pumping(stays, pump, minute) })
}
