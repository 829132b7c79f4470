import ../fixtures/builders {
  free, plant, revise, vessel_id, with_batches, with_stage_in, with_vessel_out,
}
import ../fixtures/plans { second_pink_at, trade_beside_an_idle_mixer }
import ../fixtures/recipes { blue, pink, yellow }
import ./drawn { Draw, drawn_plan, fixed_draws }
import ./outcome { Outcome }

test "a free vessel is preferred to a delay" {
  plan = trade_beside_an_idle_mixer()
  fixed = find(plan, :circle([1, 2])) else panic("there's no fix")
  expect Totals(fixed).stuck.is_empty() and fixed.last_due() == 0
}

test "a fix delays a batch if the only free vessel is out of service" {
  trade = trade_beside_an_idle_mixer()
  fixed = find(with_vessel_out(trade, "Mixer 2"), :circle([1, 2])) else panic("there's no fix")
  expect Totals(fixed).stuck.is_empty() and fixed.last_due() > 0
  expect Outcome(fixed).stays.all(stay => stay.step.vessel != vessel_id(trade, "Mixer 2"))
}

test "a delay is no longer than it has to be" {
  plan = second_pink_at("06:50")
  fixed = find(plan, :held_too_long(Outcome(plan).holdups[0]))
  expect fixed == second_pink_at("07:00")
}

fn is_sound(outcome: Outcome, batch: BatchId) -> Bool {
  not outcome.stalls.has(batch)
    and outcome.holdups.all(it => it.batch != batch or it.expiry is none)
}

test "a fix frees its whole circle, and ruins no batch that was sound" (draw: Draw) {
  plan = drawn_plan(draw)
  before = Outcome(plan)
  for circle in before.circles {
    after = Outcome(find(plan, :circle(circle.batches)) else continue)
    expect circle.batches.all(batch => not after.stalls.has(batch))
    expect plan.batches.all((batch, _) => is_sound(after, batch) or not is_sound(before, batch))
  }
}

test "a change that would only spoil another batch isn't offered" {
  // The week has five minutes left. Delaying B1 would let B2 go first, but B1 would then spoil.
  plan = with_batches(plant(mixers: 2), [
    (pink, "05:55 day 8", ["Mixer 1", "Tank 1"]),
    (pink, "05:55 day 8", ["Mixer 2", "Tank 1"]),
  ])
  expect find(plan, :held_too_long(Outcome(plan).holdups[0])) is none
}

fn problems_in(outcome: Outcome) -> List<Problem> {
  outcome.circles.map(circle => Problem.circle(circle.batches))
    + outcome.holdups.filter(it => it.expiry is not none).map(it => Problem.held_too_long(it))
}

// This reads the holdups and stalls that the page shows, where `find` reads the totals.
fn is_cure(problem: Problem, before: Outcome, after: Outcome) -> Bool {
  is_ended = match problem {
    :circle(members) => members.all(batch => not after.stalls.has(batch))
    :held_too_long(it) =>
      not after.stalls.has(it.batch) and after.holdup(it.batch, it.stage)?.expiry is none
  }

  is_ended
    and after.stalls.all((batch, _) => before.stalls.has(batch))
    and after.holdups.all(it => {
      it.expiry is none
        or before.stalls.has(it.batch)
        or before.holdup(it.batch, it.stage)?.expiry is not none
    })
}

// Returns the minutes of delay, which is 0 for a move.
fn expect_one_change(plan: Plan, fixed: Plan) -> Int {
  expect (fixed.vessels, fixed.pumps, fixed.recipes) == (plan.vessels, plan.pumps, plan.recipes)
  expect fixed.batches.keys() == plan.batches.keys()

  changed = plan.batches.keys().filter(id => fixed.batch(id) != plan.batch(id))
  expect changed.size == 1
  (was, now) = (plan.batch(changed[0]), fixed.batch(changed[0]))
  moves = List.filled_by(was.route.size, i => i).count(i => was.route[i] != now.route[i])
  expect now.recipe == was.recipe
  expect (moves == 1 and now.due == was.due) or (moves == 0 and now.due > was.due)
  now.due - was.due
}

fn first_six_named(problem: Problem) -> List<BatchId> {
  involved = match problem {
    :circle(members) => members
    :held_too_long(it) => [it.batch] + it.holders + it.pumpers
  }

  involved[..min(involved.size, 6)]
}

// Changes that the search mustn't overlook, each with its delay.
fn plain_changes(plan: Plan, batches: [BatchId]) -> List<(Plan, Int)> {
  var changes = List<(Plan, Int)>()
  for batch in batches {
    for index, stage in plan.recipe_of(batch).stages {
      changes.push((plan.with_vessel(batch, index, none), 0))
      for vessel in plan.vessels_for(stage) {
        changes.push((plan.with_vessel(batch, index, vessel), 0))
      }
    }

    for delay in [5, 30, 120, 480] {
      var delayed = copy plan
      delayed.set_due(batch, plan.batch(batch).due + delay)
      changes.push((delayed, delay))
    }
  }

  changes
}

fn expect_best_fix(plan: Plan, problem: Problem) {
  before = Outcome(plan)
  var found: (Int, Int, Int)? = none
  if find(plan, problem) is some(fixed) {
    after = Outcome(fixed)
    expect is_cure(problem, before, after)
    found = (after.stalls.size, after.totals.held_too_long.size, expect_one_change(plan, fixed))
  }

  // It may settle for a fix among the batches that are named, but mustn't give up on any.
  batches = if found is none { plan.batches.keys() } else { first_six_named(problem) }
  for (changed, delay) in plain_changes(plan, batches) {
    after = Outcome(changed)
    if not is_cure(problem, before, after) { continue }
    expect found is some(best)
      and best <= (after.stalls.size, after.totals.held_too_long.size, delay)
  }
}

test "a fix is one change that ends its problem, and no plain change does better" (
  draw: Draw,
  pick: u8,
) {
  plan = drawn_plan(draw)
  problems = problems_in(Outcome(plan))
  if not problems.is_empty() { expect_best_fix(plan, problems[Int(pick) % problems.size]) }
}

test "no plain change does better than the fix, for any circle or overlong hold in the fixed draws" {
  set_time_limit(120s)
  for draw in fixed_draws() {
    plan = drawn_plan(draw)
    for problem in problems_in(Outcome(plan)) { expect_best_fix(plan, problem) }
  }
}

test "if no short delay will do, a batch is put off until the others have finished" {
  // B1 has the tank until minute 1,050, and B2 would be canned by 2,070.
  var plan = second_pink_at("06:00")
  revise(edit plan, pink, it => it.stages[1].work = 1000)

  fixed = find(plan, :held_too_long(Outcome(plan).holdups[0])) else panic("there's no fix")
  expect fixed.last_due() >= 1050 and Outcome(fixed).holdups.is_empty()
}

test "a batch that's put off to end a circle waits for the finish, and not just for the stall" {
  // The circle closes at minute 1,000. By itself, B2 would be canned by 1,040.
  var plan = with_batches(plant(), [
    (pink, "06:00", ["Mixer 1", "Tank 1"]),
    (blue, "06:00", ["Tank 1", "Mixer 1"]),
  ])
  for made in [pink, blue] { revise(edit plan, made, it => it.stages[0].work = 1000) }

  fixed = find(plan, :circle([1, 2])) else panic("there's no fix")
  expect (fixed.batch(1).due, fixed.batch(2).due) == (1040, 0)
}

test "a mix that's far behind a circle is freed by a change to the circle" {
  // B4 waits for B3's tank, and then needs both of the mixers that B1 and B2 are stuck in.
  var plan = with_batches(plant(mixers: 3), [
    (yellow, "06:00", ["Mixer 1", "Mixer 2"]),
    (yellow, "06:00", ["Mixer 2", "Mixer 1"]),
    (blue, "06:00", ["Tank 1", "Mixer 1"]),
    (pink, "06:00", ["Mixer 3", "Tank 1"]),
  ])
  revise(edit plan, pink, it => it.stages += yellow.stages)
  plan = with_stage_in(plan, 4, 3, "Mixer 2")

  holdup = Outcome(plan).holdup(4, 0) else panic("B4 isn't held up")
  expect find(plan, :held_too_long(holdup)).map(fixed => Totals(fixed).stuck.size) == 0
}

test "some fixes pin a first-free stage, and some free a pinned one" {
  var changes = List<(Bool, Bool)>()
  for plan in fixed_draws()[300..].map(drawn_plan) {
    fixed = find(plan, problems_in(Outcome(plan)).first() else continue) else continue
    for id, batch in plan.batches {
      for stage in 0..batch.route.size {
        changes.push((plan.is_first_free(id, stage), fixed.is_first_free(id, stage)))
      }
    }
  }

  expect changes.has((true, false)) and changes.has((false, true))
}

test "where freeing a stage would do, a plan that's all pinned gets a move" {
  pinned = trade_beside_an_idle_mixer()
  expect find(pinned, :circle([1, 2])) == with_stage_in(pinned, 1, 0, "Mixer 2")

  mixed = with_stage_in(pinned, 1, 0, free)
  expect find(mixed, :circle([2, 1])) == with_stage_in(mixed, 2, 1, free)
}
