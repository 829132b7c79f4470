import ../fixtures/builders { add, plant, with_batches }
import ../fixtures/plans { queue_for_the_tank }
import ../fixtures/recipes { yellow }

test "a blocked stay is split where its limit runs out" {
  stay = Outcome(queue_for_the_tank()).stay(2, 0) else panic("B2 never starts")
  parts = segments(stay, 50, 360).map(it => "{it.phase.name} {it.span.from}-{it.span.to}")
  expect parts == ["working 0-30", "blocked 30-50", "overdue 50-110", "emptying 110-120"]
}

test "queued batches only share a row if they don't overlap" {
  route: List<Text> = ["Mixer 1", "Mixer 1"]
  plan = with_batches(plant(mixers: 2), [
    (yellow, "06:00", route),
    (yellow, "06:00", route),
    (yellow, "06:10", route),
    (yellow, "07:10", route),
  ])
  layout = Layout(plan, Outcome(plan), 360)
  expect layout.queue.map(it => (it.batch, it.span.to, it.row))
    == [(2, 70, 0), (3, 140, 1), (4, 210, 0)]
  expect layout.height() == 3 * 54 + 3 * 28
}

test "a long axis has fewer labels" {
  layout = Layout { vessels: [], pumps: 1, queue: [], horizon: 420 }
  expect layout.ticks(7).size == 7
  expect layout.ticks(4) == [0, 120, 240, 360]
}

test "every late batch's row is shown, however many there are" {
  var plan = plant(mixers: 2)
  for _ in 0..10 { add(edit plan, yellow, "06:00", ["Mixer 1", "Mixer 1"]) }
  expect Layout(plan, Outcome(plan), 900).queue_height() == 9 * 28
}
