part of circles

proof fn chains_agree(waits: Map<BatchId, BatchId>, a: [BatchId], b: [BatchId], length: Size) {
  require is_chain(waits, a) and is_chain(waits, b) and a[0] == b[0]
  require length <= a.size and length <= b.size
  claim every i in 0..length { a[i] == b[i] }

  if length > 1 { chains_agree(waits, a, b, length - 1) }
}

proof fn a_circle_can_be_turned(waits: Map<BatchId, BatchId>, circle: [BatchId], at: Int) {
  require is_circle(waits, circle) and 0 <= at < circle.size
  claim is_circle(waits, circle[at..] + circle[..at])
  claim have_same_batches(circle[at..] + circle[..at], circle)
}

proof fn chain_has_all_it_leads_to(waits: Map<BatchId, BatchId>, first: BatchId, other: BatchId) {
  claim leads_to(waits, first, other) == chain_from(waits, first).has(other)

  spec longest = chain_from(waits, first)
  prove every chain: List<BatchId> {
    if is_chain(waits, chain) and chain[0] == first and chain.has(other) { longest.has(other) }
  } by {
    chains_agree(waits, chain, longest, min(chain.size, longest.size))
  }
}

proof fn chain_is_short(waits: Map<BatchId, BatchId>, chain: [BatchId]) {
  require is_chain(waits, chain) and waits.has(chain[chain.size - 1])
  claim chain.size <= waits.size

  prove every i in 0..chain.size - 1 { waits.get(chain[i]) == chain[i + 1] }

  pigeonhole(chain, batch => batch, waits.keys())
}
