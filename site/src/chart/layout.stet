// Where things go on the chart. Heights are in pixels, and widths are shares of the time axis.
import ../rules/outcome { Outcome }
import ../rules/plan { Plan }
import ../rules/timeline { Stay }
import ../rules/units { BatchId, Minute, Span, VesselId }

pub const vessel_height = 54
pub const thin_height = 28

// A batch that's due, but whose first vessel isn't free. `row` keeps it clear of the others.
pub data Queued { key batch: BatchId, span: Span, row: Int, never_starts: Bool }

// From the top, the lanes are the mixers, the tanks, the pumps and the queue.
pub data Layout { vessels: List<VesselId>, pumps: Int, queue: List<Queued>, horizon: Minute }

// The chart's lanes and the floor's columns are in this order, and a label's "#3" counts along it.
pub fn drawing_order(plan: Plan) -> List<VesselId> {
  plan.vessels_of(:mixer) + plan.vessels_of(:tank)
}

pub fn Layout.new(plan: Plan, outcome: Outcome, horizon: Minute) -> Layout {
  vessels = drawing_order(plan)
  Layout { vessels, pumps: plan.pumps, queue: queue_of(plan, outcome, horizon), horizon }
}

// The axis ends on an hour, and leaves room after the last batch to drop another.
pub fn horizon_for(plan: Plan, outcome: Outcome) -> Minute {
  max(6, (max(outcome.totals.last_move, plan.last_due()) + 90).ceil_div(60)) * 60
}

pub fn Layout.vessel_top(self, vessel: VesselId) -> Int {
  (@vessels.find(vessel) else panic("that vessel has no lane")) * vessel_height
}

pub fn Layout.vessel_at(self, y: Int) -> VesselId? { @vessels.get(y / vessel_height) }

pub fn Layout.pump_top(self, pump: Int) -> Int {
  @vessels.size * vessel_height + pump * thin_height
}

pub fn Layout.queue_top(self) -> Int { @pump_top(@pumps) }

fn height_of(queue: [Queued]) -> Int { ((queue.map(it => it.row).max() else 0) + 1) * thin_height }

pub fn Layout.full_queue_height(self) -> Int { height_of(@queue) }

// Batches that never start can't share rows, so they only get a few more than the late ones need,
// and the rest scroll. The half row shows that there's more.
pub fn Layout.queue_height(self) -> Int {
  min(
    @full_queue_height(),
    height_of(@queue.filter(it => not it.never_starts)) + thin_height * 5 / 2,
  )
}

pub fn Layout.height(self) -> Int { @queue_top() + @queue_height() }

pub fn Layout.percent(self, minutes: Int) -> F64 { F64(minutes) * 100.0 / F64(@horizon) }

// The hours to label, of which there are never more than `most`.
pub fn Layout.ticks(self, most: Int) -> List<Minute> {
  needed = @horizon.ceil_div(most * 60)
  step =
    ([1, 2, 3, 6, 12].first_where(hours => hours >= needed) else (needed.ceil_div(24) * 24)) * 60
  List.filled_by(@horizon.ceil_div(step), index => index * step)
}

fn queue_of(plan: Plan, outcome: Outcome, horizon: Minute) -> List<Queued> {
  var queue = List<Queued>()
  for batch in plan.batches.keys()
      .sorted_by(id => (outcome.stay(id, 0) is none, plan.batch(id).due)) {
    span = Span { from: plan.batch(batch).due, to: outcome.stay(batch, 0)?.entry.from else horizon }
    if span.minutes() <= 0 { continue }

    var row = 0
    while queue.any(other => other.row == row and other.span.to > span.from) { row += 1 }
    queue.push(Queued { batch, span, row, never_starts: outcome.stay(batch, 0) is none })
  }

  queue
}

// `overdue` is the part of the blocked time that's past the mix's limit.
pub type Phase = filling | working | blocked | overdue | emptying

pub data Segment { key phase: Phase, span: Span }

// The parts of a stay, in order. One that never ends goes on to `horizon`.
pub fn segments(stay: Stay, expiry: Minute?, horizon: Minute) -> List<Segment> {
  end = max(horizon, stay.ready)
  exit = stay.exit?.span else Span { from: end, to: end }
  keeps_until = min(expiry else exit.from, exit.from)
  [
    Segment { phase: :filling, span: stay.entry },
    Segment { phase: :working, span: Span { from: stay.entry.to, to: stay.ready } },
    Segment { phase: :blocked, span: Span { from: stay.ready, to: keeps_until } },
    Segment { phase: :overdue, span: Span { from: keeps_until, to: exit.from } },
    Segment { phase: :emptying, span: exit },
  ].filter(segment => segment.span.minutes() > 0)
}
