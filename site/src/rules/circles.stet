// Finds circular waits. `waits` gives, for each stalled batch, the batch that it's waiting on.
import ./units { BatchId }

part proofs/circles

pub spec fn is_chain(waits: Map<BatchId, BatchId>, batches: [BatchId]) -> Bool {
  batches.size > 0
    and every i in 1..batches.size { waits.get(batches[i - 1]) == batches[i] }
    and every j in 0..batches.size {
      every i in 0..j { batches[i] != batches[j] }
    }
}

// Each batch waits on the next and the last waits on the first, so none can have been left out.
pub spec fn is_circle(waits: Map<BatchId, BatchId>, batches: [BatchId]) -> Bool {
  is_chain(waits, batches) and waits.get(batches[batches.size - 1]) == batches[0]
}

// The first batch waits on the other, directly or through others, or is the other.
pub spec fn leads_to(waits: Map<BatchId, BatchId>, first: BatchId, other: BatchId) -> Bool {
  any chain: List<BatchId> {
    is_chain(waits, chain) and chain[0] == first and chain.has(other)
  }
}

pub spec fn have_same_batches(a: [BatchId], b: [BatchId]) -> Bool {
  (every batch in a { b.has(batch) }) and every batch in b { a.has(batch) }
}

// Follows the waits from one batch, until they end or come to a batch for the second time.
pub fn chain_from(waits: Map<BatchId, BatchId>, first: BatchId) -> List<BatchId> {
  claim is_chain(waits, result) and result[0] == first
  claim if waits.get(result[result.size - 1]) is some(next) { result.has(next) }
  claim terminates
  claim never panics

  var chain: List<BatchId> = [first]
  while waits.get(chain[chain.size - 1]) is some(next) and not chain.has(next) {
    decreases waits.size + 1 - chain.size

    proof chain_is_short(waits, chain)
    chain.push(next)
  }

  chain
}

// Every circle, written from its lowest batch.
pub fn find(waits: Map<BatchId, BatchId>) -> List<List<BatchId>> {
  claim every circle in result { is_circle(waits, circle) }
  claim every circle in result {
    every batch in circle { circle[0] <= batch }
  }

  claim result.all_distinct(circle => circle[0])
  claim terminates
  claim never panics

  waits.keys().map(batch => chain_from(waits, batch)).filter(chain => {
    waits.get(chain[chain.size - 1]) == chain[0] and chain.all(batch => chain[0] <= batch)
  })
}

pub proof fn no_circle_is_missed(waits: Map<BatchId, BatchId>, circle: [BatchId]) {
  require is_circle(waits, circle) and every batch in circle { circle[0] <= batch }
  claim find(waits).has(circle)

  spec chain = chain_from(waits, circle[0])
  chains_agree(waits, chain, circle, min(chain.size, circle.size))
  prove chain == circle
}

// It's found whichever batch it's written from.
pub proof fn every_circle_is_found(waits: Map<BatchId, BatchId>, circle: [BatchId]) {
  require is_circle(waits, circle)
  claim any found in find(waits) { have_same_batches(found, circle) }

  if circle.min() is some(lowest) and circle.find(lowest) is some(at) {
    spec turned = circle[at..] + circle[..at]
    a_circle_can_be_turned(waits, circle, at)
    no_circle_is_missed(waits, turned)
  }
}

// If each batch that's waited on is waiting too, then every wait leads to a circle.
pub proof fn every_wait_leads_to_a_circle(waits: Map<BatchId, BatchId>, batch: BatchId) {
  require waits.has(batch) and every _, holder in waits { waits.has(holder) }
  claim any found in find(waits) { leads_to(waits, batch, found[0]) }

  spec chain = chain_from(waits, batch)
  if chain.find(waits[chain[chain.size - 1]]) is some(at) {
    every_circle_is_found(waits, chain[at..])
  }
}

// The batches that aren't in a circle, but can never get past it.
pub fn behind(waits: Map<BatchId, BatchId>, circle: [BatchId]) -> List<BatchId> {
  proved require circle.size > 0
  claim every batch: BatchId {
    result.has(batch) == (not circle.has(batch) and leads_to(waits, batch, circle[0]))
  }

  prove every batch: BatchId {
    leads_to(waits, batch, circle[0]) == chain_from(waits, batch).has(circle[0])
  } by {
    chain_has_all_it_leads_to(waits, batch, circle[0])
  }

  waits.keys().filter(batch => not circle.has(batch) and chain_from(waits, batch).has(circle[0]))
}
