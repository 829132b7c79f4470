import ../rules/fixtures { circle_of_three, mixer_1, mixer_2, queue_for_the_tank, tank_1 }

test "partway through a transfer, the mix is shared between two vessels" {
  plan = queue_for_the_tank()
  outcome = Outcome(plan)
  expect [mixer_1, tank_1].map(vessel => contents(plan, outcome, vessel, 33)?.level) == [70, 30]
  expect flows(outcome, 33) == [Flow { pump: 0, batch: 1, from: mixer_1, to: tank_1 }]
  expect contents(plan, outcome, mixer_1, 40) is none and flows(outcome, 40).is_empty()
}

test "a mix only awaits a vessel once its work is done" {
  plan = circle_of_three()
  outcome = Outcome(plan)
  expect [29, 30].map(minute => contents(plan, outcome, mixer_1, minute)?.awaits)
    == [some([]), some([tank_1])]
  expect telling_minute(outcome) == 45
}
