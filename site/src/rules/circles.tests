import random

fn waits_of(rows: [(BatchId, List<BatchId>)]) -> Waits { Map.of(rows, row => row) }

test "each circle is found once, without the batches that only queue behind it" {
  waits = waits_of([(1, [7]), (7, [3]), (3, [5]), (5, [7]), (4, [2]), (2, [4]), (6, [1])])
  expect find(waits) == [[3, 5, 7], [2, 4]]
  expect reached_from(waits, 6) == [6, 1, 7, 3, 5]
}

expect find(waits_of([])).is_empty()

test "two loops that share a batch are one circle" {
  expect find(waits_of([(1, [2, 3]), (2, [1]), (3, [1])])) == [[1, 2, 3]]
}

test "a loop that also waits on a circle is only behind it" {
  waits = waits_of([(1, [2]), (2, [1, 3]), (3, [4]), (4, [3])])
  expect find(waits) == [[3, 4]] and behind(waits, [3, 4]) == [1, 2]
}

// A plain model, which tries every group of the batches.
fn closed_groups(waits: Waits) -> List<List<BatchId>> {
  List
    .filled_by(1 << waits.size, bits => waits.keys().filter(batch => (bits >> batch) & 1 == 1))
    .filter(group => not group.is_empty() and group.all(it => waits[it].all(on => group.has(on))))
}

test "the circles are the smallest groups that wait only on each other" (seed: u32) {
  var rng = random.new(seed), waits = Map<BatchId, List<BatchId>>()
  size = 2 + rng.below(7)
  for batch in 0..size {
    count = [1, 1, 1, 2, 3][rng.below(5)]
    waits[batch] = List.filled_by(count, _ => (batch + 1 + rng.below(size - 1)) % size)
  }

  closed = closed_groups(waits)
  smallest = closed.filter(group => {
    not closed.any(other => other != group and other.all(batch => group.has(batch)))
  })

  expect find(waits).map(circle => circle.sorted()) == smallest.sorted()
  for circle in smallest {
    expect behind(waits, circle) == waits.keys().filter(batch => {
      not circle.has(batch) and closed.all(group => not group.has(batch) or group.has(circle[0]))
    })
  }
}
