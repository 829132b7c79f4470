fn waits_of(pairs: [(BatchId, BatchId)]) -> Map<BatchId, BatchId> { Map.of(pairs, pair => pair) }

test "each circle is found once, without the batches that only queue behind it" {
  waits = waits_of([(1, 7), (7, 3), (3, 5), (5, 7), (4, 2), (2, 4), (6, 1)])
  expect find(waits) == [[3, 5, 7], [2, 4]]
  expect chain_from(waits, 6) == [6, 1, 7, 3, 5]
}

expect find(waits_of([(1, 2), (2, 3)])).is_empty()
expect find(waits_of([])).is_empty()
