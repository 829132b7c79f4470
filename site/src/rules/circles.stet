// Finds circular waits. `waits` gives, for each stalled batch, the batch that it's waiting on.
import ./units { BatchId }

spec fn is_chain(waits: Map<BatchId, BatchId>, batches: [BatchId]) -> Bool {
  batches.size > 0
    and every i in 1..batches.size { waits.get(batches[i - 1]) == batches[i] }
    and every j in 0..batches.size {
      every i in 0..j { batches[i] != batches[j] }
    }
}

// Each batch waits on the next and the last waits on the first, so none can have been left out.
spec fn is_circle(waits: Map<BatchId, BatchId>, batches: [BatchId]) -> Bool {
  is_chain(waits, batches) and waits.get(batches[batches.size - 1]) == batches[0]
}

// Follows the waits from one batch, until they end or come to a batch for the second time.
pub fn chain_from(waits: Map<BatchId, BatchId>, first: BatchId) -> List<BatchId> {
  claim is_chain(waits, result) and result[0] == first
  claim if waits.get(result[result.size - 1]) is some(next) { result.has(next) }

  var chain: List<BatchId> = [first]
  while waits.get(chain[chain.size - 1]) is some(next) and not chain.has(next) { chain.push(next) }
  chain
}

// Every circle, written from its lowest batch.
pub fn find(waits: Map<BatchId, BatchId>) -> List<List<BatchId>> {
  claim every circle in result { is_circle(waits, circle) }

  waits.keys().map(batch => chain_from(waits, batch)).filter(chain => {
    waits.get(chain[chain.size - 1]) == chain[0] and chain.all(batch => chain[0] <= batch)
  })
}

pub proof fn no_circle_is_missed(waits: Map<BatchId, BatchId>, circle: List<BatchId>) {
  require is_circle(waits, circle) and every batch in circle { circle[0] <= batch }
  claim find(waits).has(circle)

  spec chain = chain_from(waits, circle[0])
  chains_agree(waits, chain, circle, min(chain.size, circle.size))
  prove chain == circle
}

proof fn chains_agree(waits: Map<BatchId, BatchId>, a: [BatchId], b: [BatchId], length: Size) {
  require is_chain(waits, a) and is_chain(waits, b) and a[0] == b[0]
  require length <= a.size and length <= b.size
  claim every i in 0..length { a[i] == b[i] }

  if length > 1 { chains_agree(waits, a, b, length - 1) }
}
