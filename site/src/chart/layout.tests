import ../rules/fixtures { green, mixer_1, plan_with, queue_for_the_tank }

test "a blocked stay is split where its limit runs out" {
  stay = Outcome(queue_for_the_tank()).stay(2, 0) else panic("B2 never starts")
  parts = segments(stay, 50, 360).map(it => "{it.phase.name} {it.span.from}-{it.span.to}")
  expect parts == ["working 0-30", "blocked 30-50", "overdue 50-110", "emptying 110-120"]
}

test "queued batches only share a row if they don't overlap" {
  route: List<Int> = [mixer_1, mixer_1]
  plan = plan_with([(green, 0, route), (green, 0, route), (green, 10, route), (green, 70, route)])
  layout = Layout(plan, Outcome(plan), 360)
  expect layout.queue.map(it => (it.batch, it.span.to, it.row))
    == [(2, 70, 0), (3, 140, 1), (4, 210, 0)]
  expect layout.height() == 3 * 54 + 3 * 28
}

test "a long axis has fewer labels" {
  layout = Layout { vessels: [], pumps: 1, queue: [], horizon: 420 }
  expect layout.ticks(7).size == 7
  expect layout.ticks(4) == [0, 120, 240, 360]
}

test "every late batch's row is shown, however many there are" {
  var plan = plan_with([])
  for _ in 0..10 { _ = plan.add_batch(green, 0) }
  expect Layout(plan, Outcome(plan), 900).queue_height() == 9 * 28
}
