import ../fixtures/builders { vessel_id }
import ../fixtures/plans { circle_of_three, queue_for_the_tank }

test "partway through a transfer, the mix is shared between two vessels" {
  plan = queue_for_the_tank()
  outcome = Outcome(plan)
  (mixer, tank) = (vessel_id(plan, "Mixer 1"), vessel_id(plan, "Tank 1"))
  expect [mixer, tank].map(vessel => contents(plan, outcome, vessel, 33)?.level) == [70, 30]
  expect flows(outcome, 33) == [Flow { pump: 0, batch: 1, from: mixer, to: tank }]
  expect contents(plan, outcome, mixer, 40) is none and flows(outcome, 40).is_empty()
}

test "a mix only awaits a vessel once its work is done" {
  plan = circle_of_three()
  outcome = Outcome(plan)
  (mixer, tank) = (vessel_id(plan, "Mixer 1"), vessel_id(plan, "Tank 1"))
  expect [29, 30].map(minute => contents(plan, outcome, mixer, minute)?.awaits)
    == [some([]), some([tank])]
  expect telling_minute(outcome) == 45
}
