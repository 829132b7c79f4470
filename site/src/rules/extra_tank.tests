import ../fixtures/builders { free, limit, plant, revise, with_batches, with_vessel_out }
import ../fixtures/plans { circle_of_three, queue_for_the_tank }
import ../fixtures/recipes { blue, pink, yellow }
import ./drawn { Draw, drawn_plan, fixed_draws, losses }
import ./tally { finishes, harmed_batches }

fn enlarge(plan: Plan) -> Plan { add(plan) else panic("the plant is full") }

// What the search mustn't do worse than. First-free stages take the new tank even if that's worse.
fn unsearched(draw: Draw) -> Plan {
  var plan = drawn_plan(draw)
  if draw.has_choices { _ = plan.add_all_purpose_vessel(:tank) }
  plan
}

test "a second tank clears a queue for the first" {
  enlarged = enlarge(queue_for_the_tank())

  // B2 twice waits 10 minutes for the pump, and B3 waits 20 for B1's tank.
  expect Totals(enlarged) == Totals { blocked: 40, last_move: 190 }
  expect spare(queue_for_the_tank(), enlarged) is none
}

test "a tank breaks a circle that goes through a tank, but not one of mixers" {
  expect Totals(enlarge(circle_of_three())).stuck.is_empty()

  trade = with_batches(plant(mixers: 2), [
    (yellow, "06:00", ["Mixer 1", "Mixer 2"]),
    (yellow, "06:00", ["Mixer 2", "Mixer 1"]),
  ])
  expect enlarge(trade).batches == trade.batches
}

test "an idle tank is pointed out" {
  var plan = queue_for_the_tank()
  idle = plan.add_vessel(:tank)
  expect spare(plan, enlarge(plan)) == idle
}

test "the preview is never worse, and only sends stages to its one new tank" (draw: Draw) {
  plan = drawn_plan(draw)
  enlarged = enlarge(plan)
  expect Totals(enlarged).trouble() <= Totals(unsearched(draw)).trouble()
  expect losses(enlarged) <= losses(unsearched(draw))
  expect enlarged.vessels.size == plan.vessels.size + 1
  for id, batch in enlarged.batches {
    expect batch.due == plan.batch(id).due
    for stage, vessel in batch.route {
      was = plan.batch(id).route[stage]
      expect vessel == was
        or (was is not none and vessel is some(pin) and not plan.vessels.has(pin))
    }
  }
}

test "a batch isn't started in the new tank just to spoil there" {
  // B1 and B2 have both mixers for good. B3 spoils in the tank, and B4 never starts.
  var plan = with_batches(plant(mixers: 2), [
    (yellow, "06:00", ["Mixer 1", "Mixer 2"]),
    (yellow, "06:00", ["Mixer 2", "Mixer 1"]),
    (blue, "06:00", ["Tank 1", "Mixer 1"]),
    (blue, "06:00", ["Tank 1", "Mixer 1"]),
  ])
  revise(edit plan, blue, it => it.stages[0].hold_limit = 30)
  expect Totals(enlarge(plan)).held_too_long == [(3, 0)]
}

test "no preview of a fixed draw loses more than its plan" {
  for draw in fixed_draws() {
    expect losses(enlarge(drawn_plan(draw))) <= losses(unsearched(draw))
  }
}

test "each way of steering frees batches that the other leaves stuck" {
  for steering in Steering.all {
    expect fixed_draws().map(drawn_plan).any(plan => {
      var start = copy plan
      tank = start.add_all_purpose_vessel(:tank) else panic("the plant is full")
      losses(enlarge(plan)).0 < losses(send_stages(start, tank, steering)).0
    })
  }
}

test "an idle tank isn't pointed out if it can't do the stages" {
  var plan = queue_for_the_tank()
  plan.add_vessel(:tank)
  limit(edit plan, pink, 1, ["Tank 1"])
  expect Totals(enlarge(plan)).blocked == 40 and spare(plan, enlarge(plan)) is none
}

test "an idle tank isn't pointed out if it's out of service" {
  var plan = queue_for_the_tank()
  plan.add_vessel(:tank)
  down = with_vessel_out(plan, "Tank 2")
  expect Totals(enlarge(down)).blocked == 40 and spare(down, enlarge(down)) is none
}

test "an idle tank isn't pointed out if it can't do a first-free stage that takes the new one" {
  // B2's Rest and B4's Soak both use the new tank, and Soak is limited to Tank 1.
  var plan = with_batches(plant(mixers: 2), [
    (pink, "06:00", ["Mixer 1", "Tank 1"]),
    (pink, "06:00", ["Mixer 2", "Tank 1"]),
    (blue, "14:20", ["Tank 1", "Mixer 1"]),
    (blue, "14:20", [free, "Mixer 2"]),
  ])
  idle = plan.add_vessel(:tank)
  expect spare(plan, enlarge(plan)) == idle

  limit(edit plan, blue, 0, ["Tank 1"])
  expect spare(plan, enlarge(plan)) is none
}

// When the last batch is canned, or none if some batch never is.
fn finish(plan: Plan) -> Int? {
  outcome = Outcome(plan)
  if not plan.batches.all((id, _) => finishes(plan, outcome, id)) { return none }
  outcome.stays.filter_map(stay => stay.exit?.span.to).max()
}

type Verdict = unused | unable | more_trouble | harms_a_batch | finishes_later | does_as_well

// The README's conditions, tried in the plant as it is.
fn judge(plan: Plan, enlarged: Plan, tank: VesselId) -> Verdict {
  outcome = Outcome(enlarged)
  var trial = copy plan, is_used = false
  for id, batch in enlarged.batches {
    for stage, pin in batch.route {
      used = (if pin is none { outcome.vessel(id, stage) } else { pin }) else continue
      if plan.vessels.has(used) { continue }
      if not trial.set_vessel(id, stage, tank) { return :unable }
      is_used = true
    }
  }

  if not is_used { return :unused }
  if Totals(trial).trouble() > outcome.totals.trouble() { return :more_trouble }
  if not harmed_batches(enlarged, trial).is_empty() { return :harms_a_batch }
  if finish(enlarged) is some(end) and (finish(trial) else Int.max_value()) > end {
    return :finishes_later
  }

  :does_as_well
}

fn check_spare(plan: Plan) -> List<Verdict> {
  enlarged = enlarge(plan)
  tanks = plan.vessels_of(:tank)
  verdicts = tanks.map(tank => judge(plan, enlarged, tank))
  expect spare(plan, enlarged) == verdicts.find(:does_as_well).map(place => tanks[place])
  verdicts
}

test "the topmost tank that passes every condition is named, or else none is" (draw: Draw) {
  _ = check_spare(drawn_plan(draw))
}

test "the fixed draws' tanks are judged rightly, and fail each of the conditions" {
  set_time_limit(120s)
  judged = fixed_draws().map(drawn_plan).map(plan => (plan, check_spare(plan)))
  seen = judged.flat_map(((_, verdicts)) => verdicts)
  expect Verdict.all.filter(verdict => not seen.has(verdict)) == []

  // A tank is also named for some plan that has first-free stages.
  expect judged.any(((plan, verdicts)) => {
    verdicts.has(:does_as_well) and plan.batches.any((_, batch) => batch.route.has(none))
  })
}
