import ./drawn { Draw, drawn_plan }
import ./fixtures { blue, mixer_1, mixer_2, plan_with, red, tank_1 }
import ./outcome { Outcome }

test "a free vessel is preferred to a delay" {
  plan = plan_with([(red, 0, [mixer_1, tank_1]), (blue, 0, [tank_1, mixer_1])])
  fixed = find(plan, :circle([1, 2])) else panic("there's no fix")
  expect Totals(fixed).stuck.is_empty() and fixed.last_due() == 0
}

test "a delay is no longer than it has to be" {
  plan = plan_with([(red, 0, [mixer_1, tank_1]), (red, 50, [mixer_2, tank_1])])
  fixed = find(plan, :held_too_long(Outcome(plan).holdups[0]))
  expect fixed == plan_with([(red, 0, [mixer_1, tank_1]), (red, 60, [mixer_2, tank_1])])
}

fn is_sound(outcome: Outcome, batch: BatchId) -> Bool {
  not outcome.stalls.has(batch)
    and outcome.holdups.all(it => it.batch != batch or it.expiry is none)
}

test "a fix frees its whole circle, and ruins no batch that was sound" (draw: Draw) {
  plan = drawn_plan(draw)
  before = Outcome(plan)
  for circle in before.circles {
    after = Outcome(find(plan, :circle(circle.batches)) else continue)
    expect circle.batches.all(batch => not after.stalls.has(batch))
    expect plan.batches.all((batch, _) => is_sound(after, batch) or not is_sound(before, batch))
  }
}

test "a change that would only spoil another batch isn't offered" {
  // The week has five minutes left. Delaying B1 would let B2 go first, but B1 would then spoil.
  plan = plan_with([(red, 10_075, [mixer_1, tank_1]), (red, 10_075, [mixer_2, tank_1])])
  expect find(plan, :held_too_long(Outcome(plan).holdups[0])) is none
}
