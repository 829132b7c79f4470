part of circles

// All that's found is reached from the first batch, and some of their waits have been followed.
spec fn is_partly_reached(waits: Waits, first: BatchId, found: [BatchId], followed: Int) -> Bool {
  found.first() == first
    and 0 <= followed <= found.size
    and found.all_distinct(batch => batch)
    and (every batch in found { waits.has(batch) and leads_to(waits, first, batch) })
    and every i in 0..followed { is_among(waits[found[i]], found) }
}

spec fn is_reached_back(waits: Waits, first: BatchId) -> Bool {
  are_all_stuck(waits)
    and waits.has(first)
    and every batch in reached_from(waits, first) { reached_from(waits, batch).has(first) }
}

spec fn lowest_of(batches: [BatchId]) -> BatchId {
  require batches.size > 0
  claim batches.has(result) and every batch in batches { result <= batch }

  if batches.size == 1 { batches[0] } else { min(batches[0], lowest_of(batches[1..])) }
}

proof fn those_reached_back_are_a_circle(waits: Waits, first: BatchId) {
  require is_reached_back(waits, first)
  claim is_circle(waits, reached_from(waits, first))

  spec group = reached_from(waits, first)
  prove every inner: List<BatchId> {
    if inner.size > 0 and is_among(inner, group) and is_closed(waits, inner) {
      is_among(group, inner)
    }
  } by {
    prove leads_to(waits, inner[0], first)
  }
}
