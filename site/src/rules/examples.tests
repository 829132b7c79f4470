import ./outcome { Outcome }

fn circles_of(example: Example) -> List<List<Int>> {
  Outcome(example.plan()).circles.map(circle => circle.batches)
}

test "each example shows what its title says" {
  expect circles_of(:busy_day) == [[6, 7]]
  expect circles_of(:trade) == [[1, 2]]
  expect circles_of(:circle) == [[1, 2, 3]]
  expect circles_of(:one_pump).is_empty()
  expect Outcome(Example.one_pump.plan()).holdups.all(holdup => not holdup.pumpers.is_empty())
}

test "the mill's example uses every vessel with no pins, and a premix spoils for want of the mill" {
  plan = Example.one_mill.plan()
  outcome = Outcome(plan)
  expect not plan.has_pins() and outcome.circles.is_empty()
  expect plan.vessels.keys().all(id => outcome.stays.any(stay => stay.step.vessel == id))
  expect outcome.holdups.any(
    it => it.expiry is not none and it.wants.first() == plan.vessel_named("Bead mill")
  )
}
