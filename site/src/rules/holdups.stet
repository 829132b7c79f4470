// Explains each stretch of time that a finished mix spends blocking its vessel.
import ./timeline { Stay }
import ./units { BatchId, Minute, Span, VesselId }

// `to` is none if the wait never ends, and `wants` has the vessels that would do, of which there
// are none if the mix is only waiting to be canned. `holders` are in those while they're all full.
// `pumpers` have the pumps when nothing else is in its way.
pub data Holdup {
  batch: BatchId,
  stage: Int,
  vessel: VesselId,
  wants: List<VesselId>,
  from: Minute,
  to: Minute?,
  hold_limit: Int?,
  expiry: Minute?,
  holders: List<BatchId> = [],
  pumpers: List<BatchId> = [],
}

pub fn Holdup.minutes(self) -> Int? { @to.map(to => to - @from) }

// The minute when a mix reaches its limit, if it's still waiting after that. A wait of exactly the
// limit is allowed.
pub fn expiry(stay: Stay, hold_limit: Int?) -> Minute? {
  claim (result is not none)
    == (hold_limit is some(limit)
      and (if stay.exit is some(exit) { exit.span.from - stay.ready > limit } else { true }))
  claim if result is some(minute) { hold_limit is some(limit) and minute - stay.ready == limit }

  deadline = stay.ready + try hold_limit
  if stay.exit is some(exit) and exit.span.from <= deadline { none } else { deadline }
}

pub fn explain(stay: Stay, wants: [VesselId], hold_limit: Int?, stays: [Stay]) -> Holdup? {
  claim (result is none) == (stay.exit?.span.from == stay.ready)
  claim if result is some(it) {
    (it.batch, it.stage, it.vessel) == (stay.batch, stay.stage, stay.step.vessel)
      and it.wants == wants
      and it.from == stay.ready
      and it.to == stay.exit?.span.from
      and it.hold_limit == hold_limit
      and it.expiry == expiry(stay, hold_limit)
  }

  to = stay.exit?.span.from
  if to == stay.ready { return none }

  var holdup = Holdup {
    batch: stay.batch,
    stage: stay.stage,
    vessel: stay.step.vessel,
    wants,
    from: stay.ready,
    to,
    hold_limit,
    expiry: expiry(stay, hold_limit),
  }

  for minute in turning_points(stays, stay.ready, to) {
    if holders_at(stays, wants, minute) is some(holders) {
      for holder in holders { add_once(edit holdup.holders, holder) }
    } else {
      for other in stays {
        if other.exit is some(exit) and exit.span.has(minute) {
          add_once(edit holdup.pumpers, other.batch)
        }
      }
    }
  }

  holdup
}

// The batch in each of the vessels, if they're all full at that minute.
pub fn holders_at(stays: [Stay], vessels: [VesselId], minute: Minute) -> List<BatchId>? {
  var holders = List<BatchId>()
  for vessel in vessels {
    holder = try stays.first_where(stay => stay.step.vessel == vessel and stay.occupies(minute))
    holders.push(holder.batch)
  }

  if holders.is_empty() { none } else { holders }
}

// The batches that keep the vessels full, while another waits to start in one.
pub fn holders_during(stays: [Stay], vessels: [VesselId], wait: Span) -> List<BatchId> {
  var holders = List<BatchId>()
  for minute in turning_points(stays, wait.from, wait.to) {
    for holder in holders_at(stays, vessels, minute)
        else panic("a batch waits for an empty vessel") {
      add_once(edit holders, holder)
    }
  }

  holders
}

// What's in the way can only change when some stay begins or ends.
fn turning_points(stays: [Stay], from: Minute, to: Minute?) -> List<Minute> {
  changes = stays.map(stay => stay.entry.from) + stays.filter_map(stay => stay.exit?.span.to)
  [from] + changes.filter(minute => from < minute < (to else Int.max_value())).sorted()
}

fn add_once(edit batches: List<BatchId>, batch: BatchId) {
  if not batches.has(batch) { batches.push(batch) }
}
