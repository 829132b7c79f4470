// The record of what each vessel and pump does. The plant's physical rules are claims on Timeline,
// so no way of choosing who moves next can break them.
import ./units { BatchId, Length, Minute, Span, VesselId }

// One stage of a batch. `transfer` is how long it takes to pump the mix out afterward.
pub data Step { vessel: VesselId, work: Length, transfer: Length }

// How a stay ends. `next` is the index of the batch's next stay, or none if it goes to be canned.
// There's no pump if the next stage is in the same vessel.
pub data Exit { span: Span, pump: Size?, next: Size? }

// A stage in its vessel. It's pumped in, worked until `ready`, and blocked until its exit.
pub data Stay {
  batch: BatchId,
  stage: Int,
  step: Step,
  entry: Span,
  ready: Minute,
  exit: Exit? = none,
}

pub fn Stay.is_over_by(self, minute: Minute) -> Bool {
  @exit is some(exit) and exit.span.to <= minute
}

// A stay has its vessel from the first drop in to the last drop out.
pub fn Stay.occupies(self, minute: Minute) -> Bool {
  // The claim that no vessel holds two batches calls this, and would weaken with it.
  claim if @exit is some(exit) {
    result == (@entry.from <= minute < exit.span.to)
  } else {
    result == (@entry.from <= minute)
  }

  @entry.from <= minute and not @is_over_by(minute)
}

pub spec fn is_fully_worked(stay: Stay) -> Bool {
  stay.entry.from <= stay.entry.to
    and stay.ready == stay.entry.to + stay.step.work
    and (if stay.exit is some(exit) { stay.ready <= exit.span.from <= exit.span.to } else { true })
}

pub spec fn share_a_pump(a: Stay, b: Stay) -> Bool {
  a.exit is some(one)
    and b.exit is some(other)
    and one.pump is not none
    and one.pump == other.pump
    and one.span.from < other.span.to
    and other.span.from < one.span.to
}

pub spec fn follows(next: Stay, stay: Stay, exit: Exit) -> Bool {
  next.batch == stay.batch
    and next.stage == stay.stage + 1
    and next.entry == exit.span
    and (exit.pump is none) == (next.step.vessel == stay.step.vessel)
}

pub type Timeline {
  pub readonly stays: List<Stay>,
  pub readonly pumps_idle_from: List<Minute>,
  latest_stay: Map<VesselId, Size>,
}
  // No vessel holds two batches.
  claim every j, later in @stays {
    every i in 0..j {
      if @stays[i].step.vessel == later.step.vessel { @stays[i].is_over_by(later.entry.from) }
    }
  }
  // No pump makes two transfers at once.
  claim every j, later in @stays {
    every i in 0..j { not share_a_pump(@stays[i], later) }
  }
  // No stage is cut short.
  claim every stay in @stays { is_fully_worked(stay) }
  // A mix enters its next vessel over the very minutes that it leaves its last, so it has both.
  claim every stay in @stays {
    if stay.exit is some(exit) and exit.next is some(next) {
      next < @stays.size and follows(@stays[next], stay, exit)
    }
  }
  // Only a first stage is charged. Every other stay is entered by an earlier one's exit.
  claim every j, stay in @stays {
    if stay.stage == 0 {
      stay.entry.from == stay.entry.to
    } else {
      stay.stage > 0 and any i in 0..j { @stays[i].exit is some(exit) and exit.next == j }
    }
  }
  // A mix only leaves a vessel through one of the plant's pumps, which it has for the whole
  // transfer. Staying for the next stage takes no time.
  claim every stay in @stays {
    if stay.exit is some(exit) {
      match exit.pump {
        some(pump) => pump < @pumps_idle_from.size
          and exit.span.to <= @pumps_idle_from[pump]
          and exit.span.to == exit.span.from + stay.step.transfer
        none => exit.next is not none and exit.span.to == exit.span.from
      }
    }
  }
  // A pump is only taken to be busy until the end of a transfer that it makes.
  claim every pump, idle in @pumps_idle_from {
    idle == 0 or any stay in @stays {
      stay.exit is some(exit) and exit.pump == pump and exit.span.to == idle
    }
  }
  claim @pumps_idle_from.size > 0
  claim every i, stay in @stays {
    @latest_stay.get(stay.step.vessel) is some(last) and i <= last
  }
  claim every vessel, last in @latest_stay {
    last < @stays.size and @stays[last].step.vessel == vessel
  }

pub fn Timeline.new(pumps: Size) -> Timeline {
  proved require pumps > 0

  Timeline { stays: [], pumps_idle_from: List.filled(pumps, 0), latest_stay: Map() }
}

// The batch that's in a vessel and has no exit yet.
pub fn Timeline.holder(self, vessel: VesselId) -> BatchId? {
  stay = @stays[try @latest_stay.get(vessel)]
  if stay.exit is none { stay.batch } else { none }
}

// The first minute from `due` on when a vessel is empty, or none if its batch has no exit yet.
pub fn Timeline.empty_from(self, vessel: VesselId, due: Minute) -> Minute? {
  last = @latest_stay.get(vessel) else return due
  exit = try @stays[last].exit
  max(due, exit.span.to)
}

// The first minute when a stay's work is done, and its next vessel and a pump are both free.
pub fn Timeline.exit_time(self, index: Size, next: Step?) -> Minute? {
  stay = @stays[index]
  if stay.exit is not none { return none }
  if next?.vessel == stay.step.vessel { return stay.ready }

  due = max(stay.ready, try @pumps_idle_from.min())
  if next is some(step) { @empty_from(step.vessel, due) } else { due }
}

// Charges a batch's first vessel as soon as it can be, and returns the index of the new stay.
pub fn Timeline.start(edit self, batch: BatchId, step: Step, due: Minute) -> Size {
  from = @empty_from(step.vessel, due) else panic("the vessel is still full")
  entry = Span { from, to: from }
  @latest_stay[step.vessel] = @stays.size
  @stays.push(Stay { batch, stage: 0, step, entry, ready: from + step.work })
  @stays.size - 1
}

// Ends a stay as soon as it can be ended, and returns the index of the stay for `next`.
pub fn Timeline.move_on(edit self, index: Size, next: Step?) -> Size? {
  from = @exit_time(index, next) else panic("the mix has nowhere to go")
  stay = @stays[index]
  var exit = Exit { span: Span { from, to: from }, pump: none, next: none }

  if next?.vessel != stay.step.vessel {
    pump = @pumps_idle_from.find_where(idle => idle <= from) else panic("no pump is idle")
    exit.pump = pump
    exit.span.to = from + stay.step.transfer
    @pumps_idle_from[pump] = exit.span.to
  }

  if next is some(step) {
    exit.next = @stays.size
    @latest_stay[step.vessel] = @stays.size
    ready = exit.span.to + step.work
    @stays.push(Stay { batch: stay.batch, stage: stay.stage + 1, step, entry: exit.span, ready })
  }

  @stays[index].exit = exit
  exit.next
}

spec fn moves_to(timeline: Timeline, stay: Stay, vessel: VesselId) -> Bool {
  stay.exit is some(exit)
    and exit.next is some(next)
    and next < timeline.stays.size
    and timeline.stays[next].step.vessel == vessel
}

// Two batches that are in the plant together never each go straight into the other's vessel,
// whether at once or in turn, and however many pumps there are.
pub proof fn full_vessels_never_trade(timeline: Timeline, i: Size, j: Size, minute: Minute) {
  require i < timeline.stays.size and j < timeline.stays.size

  spec a = timeline.stays[i]
  spec b = timeline.stays[j]

  require a.batch != b.batch and a.occupies(minute) and b.occupies(minute)

  claim not (moves_to(timeline, a, b.step.vessel) and moves_to(timeline, b, a.step.vessel))
}
