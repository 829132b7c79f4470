import json
import ../fixtures/builders { at, plant, with_batches, with_stage_in, with_vessel_out }
import ../fixtures/plans {
  both_tanks_taken, circle_of_three, queue_for_the_tank, reds_sharing_tanks, second_pink_at,
}
import ../fixtures/recipes { blue, green, pink, yellow }
import ./drawn { Draw, drawn_plan }

test "a queue for one tank is added up, and each holdup names the batch in the way" {
  outcome = Outcome(queue_for_the_tank())
  expect outcome.totals
    == Totals { held_too_long: [(2, 0), (3, 0)], blocked: 120, queued: 60, last_move: 270 }
  expect outcome.holdups.map(it => (it.batch, it.from, it.to, it.expiry))
    == [(2, 30, 110, 50), (3, 150, 190, 170)]
  expect outcome.holdups.map(it => it.holders) == [[1], [2]]
  expect outcome.holdups.all(it => it.pumpers.is_empty())
}

test "a mix may wait for exactly its limit, and not a minute more" {
  due = each("06:59", "07:00")
  totals = Totals(second_pink_at(due))
  expect totals.blocked == at("07:20") - at(due)
  expect totals.held_too_long.is_empty() == (due == "07:00")
}

test "a wait for a vessel and then for the pump names both batches" {
  // B1 is pumped out of the tank by 07:50, and B2, which has waited longer than B3, then gets the
  // pump.
  var plan = with_batches(plant(mixers: 2), [
    (pink, "06:00", ["Mixer 1", "Tank 1"]),
    (yellow, "06:41", ["Mixer 2", "Mixer 2"]),
    (pink, "07:15", ["Mixer 1", "Tank 1"]),
  ])
  holdup = Outcome(plan).holdup(3, 0) else panic("B3 isn't held up")
  expect (holdup.from, holdup.to) == (at("07:45"), some(at("08:00")))
  expect holdup.holders == [1] and holdup.pumpers == [2]

  plan.set_pumps(2)
  expect Outcome(plan).holdups.map(it => (it.batch, it.minutes())) == [(3, 5)]
}

test "a circle has all of its batches, apart from those behind it" {
  outcome = Outcome(circle_of_three())
  expect outcome.circles == [Circle { batches: [1, 2, 3], closes_at: 45, behind: [4] }]
  expect outcome.totals == Totals {
    stuck: [1, 2, 3, 4],
    never_started: 1,
    stages_undone: 5,
    held_too_long: [(1, 0)],
    last_move: 45,
  }
}

test "every stuck batch is in or behind a circle, and every holdup has a cause" (draw: Draw) {
  outcome = Outcome(drawn_plan(draw))
  var reported = outcome.circles.flat_map(it => it.batches + it.behind).sorted()

  // Only a first-free stage can put a batch behind two circles.
  if draw.has_choices { reported.dedup() }
  expect reported == outcome.totals.stuck
  expect outcome.holdups.sum(it => it.minutes() else 0) == outcome.totals.blocked
  for holdup in outcome.holdups {
    others = holdup.holders + holdup.pumpers
    expect not others.is_empty() and not others.has(holdup.batch)
  }
}

test "a tie goes to the lowest number, even if an opened file lists it last" {
  text = json.encode(second_pink_at("06:00"))
  plan = json.decode<Plan>(text.replace(`"batches":[[1,`, `"batches":[[9,`))
  expect plan.batches.keys() == [9, 2]
  expect Outcome(plan).holdups.map(it => (it.batch, it.holders[0])) == [(9, 2)]
}

// Each stay as its batch, its vessel and the minute when it begins to fill.
fn entries(plan: Plan) -> List<Text> {
  Outcome(plan).stays.map(it => "B{it.batch} {plan.vessel(it.step.vessel).name} {it.entry.from}")
}

test "first-free stages take whichever twin is empty" {
  expect entries(reds_sharing_tanks(2)) == [
    "B1 Mixer 1 0", "B1 Tank 1 30", "B2 Mixer 2 0", "B2 Tank 2 40", "B3 Mixer 1 40",
    "B3 Tank 1 110",
  ]
  expect Totals(reds_sharing_tanks(2))
    == Totals { held_too_long: [(3, 0)], blocked: 60, queued: 40, last_move: 190 }
}

test "a batch isn't stuck while one of the vessels that would do will empty" {
  plan = both_tanks_taken(green)
  expect entries(plan)
    == ["B1 Mixer 1 0", "B1 Tank 2 140", "B2 Tank 1 0", "B2 Mixer 1 150", "B3 Tank 2 10"]
  expect Outcome(plan).holdup(1, 0).map(it => (it.from, it.to)) == some((30, some(140)))
  expect Totals(plan).stuck.is_empty() and Totals(plan).last_move == 220
}

test "the topmost vessel is the chart's, whatever its number is" {
  text = json.encode(both_tanks_taken(blue)).replace(`[2,{"name":"Tank 1"`, `[9,{"name":"Tank 1"`)
  expect Outcome(json.decode<Plan>(text)).vessel(2, 0) == 9
}

test "first-free stages pass by a vessel that's out of service, and don't wait for it" {
  plan = with_vessel_out(reds_sharing_tanks(3), "Tank 1")
  expect entries(plan) == [
    "B1 Mixer 1 0", "B1 Tank 2 30", "B2 Mixer 2 0", "B2 Tank 3 40", "B3 Mixer 1 40",
    "B3 Tank 2 110",
  ]
  expect Outcome(plan).holdup(3, 0)?.wants == some(plan.vessels_of(:tank)[1..])
}

// The busy day, as the page saved it before there were limits or first-free stages.
const earlier_save = `{"vessels":[[1,{"name":"Mixer 1","kind":"mixer"}],[2,{"name":"Tank 1","kind":"tank"}],[3,{"name":"Mixer 2","kind":"mixer"}],[4,{"name":"Mixer 3","kind":"mixer"}],[5,{"name":"Tank 2","kind":"tank"}]],"pumps":1,"recipes":[[1,{"name":"Oxide primer","paint":"oxide","stages":[{"name":"Disperse","kind":"mixer","work":70,"hold_limit":45,"transfer":15},{"name":"Let down","kind":"mixer","work":55,"hold_limit":90,"transfer":15},{"name":"Lab check","kind":"tank","work":60,"transfer":20}]}],[2,{"name":"Cobalt enamel","paint":"cobalt","stages":[{"name":"Grind","kind":"mixer","work":90,"hold_limit":30,"transfer":15},{"name":"Rest","kind":"tank","work":50,"hold_limit":120,"transfer":15},{"name":"Tint","kind":"mixer","work":45,"transfer":20}]}],[3,{"name":"Sage emulsion","paint":"sage","stages":[{"name":"Blend","kind":"mixer","work":55,"hold_limit":60,"transfer":20},{"name":"Deaerate","kind":"tank","work":90,"transfer":25}]}],[4,{"name":"Ochre epoxy","paint":"ochre","stages":[{"name":"Warm","kind":"tank","work":60,"transfer":15},{"name":"Pigment","kind":"mixer","work":60,"hold_limit":30,"transfer":20}]}]],"batches":[[1,{"recipe":1,"due":0,"route":[1,3,2]}],[2,{"recipe":3,"due":0,"route":[4,5]}],[3,{"recipe":2,"due":90,"route":[4,2,3]}],[4,{"recipe":3,"due":90,"route":[1,5]}],[5,{"recipe":1,"due":200,"route":[1,4,5]}],[6,{"recipe":3,"due":370,"route":[1,2]}],[7,{"recipe":4,"due":380,"route":[2,1]}]]}`

test "an earlier save opens, and is charted as the earlier page charted it" {
  plan = json.decode_saved<Plan>(earlier_save)
  expect json.encode(plan).replace(`,"in_service":true`, "") == earlier_save
  expect entries(plan) == [
    "B1 Mixer 1 0", "B1 Mixer 2 75", "B1 Tank 1 145", "B2 Mixer 3 0", "B2 Tank 2 55",
    "B3 Mixer 3 90", "B3 Tank 1 240", "B3 Mixer 2 325", "B4 Mixer 1 90", "B4 Tank 2 190",
    "B5 Mixer 1 210", "B5 Mixer 3 280", "B5 Tank 2 350", "B6 Mixer 1 370", "B7 Tank 1 380",
  ]
}

// A plan with a limit and first-free stages, as the page saved it before a vessel could be out.
const save_without_service = `{"vessels":[[1,{"name":"Mixer 1","kind":"mixer"}],[2,{"name":"Tank 1","kind":"tank"}],[3,{"name":"Mixer 2","kind":"mixer"}],[4,{"name":"Tank 2","kind":"tank"}]],"pumps":1,"recipes":[[1,{"name":"Red","paint":"oxide","stages":[{"name":"Mix","kind":"mixer","work":30,"hold_limit":15,"transfer":10},{"name":"Rest","kind":"tank","work":60,"transfer":10,"limited_to":[2,4]}]}],[2,{"name":"Blue","paint":"cobalt","stages":[{"name":"Soak","kind":"tank","work":40,"transfer":10},{"name":"Tint","kind":"mixer","work":20,"transfer":10}]}],[3,{"name":"Green","paint":"sage","stages":[{"name":"Stand","kind":"tank","work":120,"transfer":10}]}]],"batches":[[1,{"recipe":1,"due":0,"route":[null,null]}],[2,{"recipe":1,"due":0,"route":[null,2]}],[3,{"recipe":1,"due":0,"route":[null,null]}]]}`

test "a save from before vessels could be out has them all in service, and is charted as it was" {
  plan = json.decode_saved<Plan>(save_without_service)
  expect plan.vessels.all((_, vessel) => vessel.in_service)
  expect plan == with_stage_in(reds_sharing_tanks(2), 2, 1, "Tank 1")
  expect entries(plan) == [
    "B1 Mixer 1 0", "B1 Tank 1 30", "B2 Mixer 2 0", "B2 Tank 1 110", "B3 Mixer 1 40",
    "B3 Tank 2 70",
  ]
}
