import ../fixtures/builders { plant, vessel_id, with_vessel_out }
import ../fixtures/recipes { red }

test "a draft is refused for the first of its faults, in the order that they're checked" {
  plan = with_vessel_out(plant(tanks: 2), "Tank 2")
  var draft = Draft(red)
  draft.stages[0].work = none
  expect draft.finish(plan) fails Refusal.bad_number
  draft.name = " "
  expect draft.finish(plan) fails Refusal.bad_name
  draft.stages[0].hold_limit = "2h"
  expect draft.finish(plan) fails Refusal.mistyped_hold_limit(0)
  draft.stages[1].unpicked = "Tank 2"
  expect draft.finish(plan) fails Refusal.none_in_service(1)
  draft.stages[0].limited_to = [vessel_id(plan, "Tank 1")]
  expect draft.finish(plan) fails Refusal.lost_vessel(0)
  draft.stages[1].unpicked = "Vat"
  expect draft.finish(plan) fails Refusal.stray_text([1])
}

expect Draft(red).finish(plant()) == red
