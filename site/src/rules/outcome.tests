import json
import ./choices { both_tanks_taken, twin_tanks }
import ./drawn { Draw, drawn_plan }
import ./fixtures {
  blue, circle_of_three, green, mixer_1, mixer_2, plan_with, queue_for_the_tank, red, tank_1,
}

test "a queue for one tank is added up, and each holdup names the batch in the way" {
  outcome = Outcome(queue_for_the_tank())
  expect outcome.totals
    == Totals { held_too_long: [(2, 0), (3, 0)], blocked: 120, queued: 60, last_move: 270 }
  expect outcome.holdups.map(it => (it.batch, it.from, it.to, it.expiry))
    == [(2, 30, 110, 50), (3, 150, 190, 170)]
  expect outcome.holdups.map(it => it.holders) == [[1], [2]]
  expect outcome.holdups.all(it => it.pumpers.is_empty())
}

test "a mix may wait for exactly its limit, and not a minute more" {
  due = each(59, 60)
  totals = Totals(plan_with([(red, 0, [mixer_1, tank_1]), (red, due, [mixer_2, tank_1])]))
  expect totals.blocked == 80 - due
  expect totals.held_too_long.is_empty() == (due == 60)
}

test "a wait for a vessel and then for the pump names both batches" {
  // B1 is pumped out of the tank by 110, and B2, which has waited longer than B3, then gets the
  // pump.
  var plan = plan_with([
    (red, 0, [mixer_1, tank_1]),
    (green, 41, [mixer_2, mixer_2]),
    (red, 75, [mixer_1, tank_1]),
  ])
  holdup = Outcome(plan).holdup(3, 0) else panic("B3 isn't held up")
  expect (holdup.from, holdup.to) == (105, 120)
  expect holdup.holders == [1] and holdup.pumpers == [2]

  plan.set_pumps(2)
  expect Outcome(plan).holdups.map(it => (it.batch, it.minutes())) == [(3, 5)]
}

test "a circle has all of its batches, apart from those behind it" {
  outcome = Outcome(circle_of_three())
  expect outcome.circles == [Circle { batches: [1, 2, 3], closes_at: 45, behind: [4] }]
  expect outcome.totals == Totals {
    stuck: [1, 2, 3, 4],
    never_started: 1,
    stages_undone: 5,
    held_too_long: [(1, 0)],
    last_move: 45,
  }
}

test "every stuck batch is in or behind a circle, and every holdup has a cause" (draw: Draw) {
  outcome = Outcome(drawn_plan(draw))
  var reported = outcome.circles.flat_map(it => it.batches + it.behind).sorted()

  // Only a first-free stage can put a batch behind two circles.
  if draw.has_choices { reported.dedup() }
  expect reported == outcome.totals.stuck
  expect outcome.holdups.sum(it => it.minutes() else 0) == outcome.totals.blocked
  for holdup in outcome.holdups {
    others = holdup.holders + holdup.pumpers
    expect not others.is_empty() and not others.has(holdup.batch)
  }
}

test "a tie goes to the lowest number, even if an opened file lists it last" {
  text = json.encode(plan_with([(red, 0, [mixer_1, tank_1]), (red, 0, [mixer_2, tank_1])]))
  plan = json.decode<Plan>(text.replace(`"batches":[[1,`, `"batches":[[9,`))
  expect plan.batches.keys() == [9, 2]
  expect Outcome(plan).holdups.map(it => (it.batch, it.holders[0])) == [(9, 2)]
}

// Each stay as its batch, its vessel and the minute when it begins to fill.
fn entries(plan: Plan) -> List<Text> {
  Outcome(plan).stays.map(it => "B{it.batch} {plan.vessel(it.step.vessel).name} {it.entry.from}")
}

test "first-free stages take whichever twin is empty" {
  expect entries(twin_tanks()) == [
    "B1 Mixer 1 0", "B1 Tank 1 30", "B2 Mixer 2 0", "B2 Tank 2 40", "B3 Mixer 1 40",
    "B3 Tank 1 110",
  ]
  expect Totals(twin_tanks())
    == Totals { held_too_long: [(3, 0)], blocked: 60, queued: 40, last_move: 190 }
}

test "a batch isn't stuck while one of the vessels that would do will empty" {
  plan = both_tanks_taken(green)
  expect entries(plan)
    == ["B1 Mixer 1 0", "B1 Tank 2 140", "B2 Tank 1 0", "B2 Mixer 1 150", "B3 Tank 2 10"]
  expect Outcome(plan).holdup(1, 0).map(it => (it.from, it.to)) == some((30, some(140)))
  expect Totals(plan).stuck.is_empty() and Totals(plan).last_move == 220
}

test "the topmost vessel is the chart's, whatever its number is" {
  text = json.encode(both_tanks_taken(blue)).replace(`[2,{"name":"Tank 1"`, `[9,{"name":"Tank 1"`)
  expect Outcome(json.decode<Plan>(text)).vessel(2, 0) == 9
}
