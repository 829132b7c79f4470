// Finds circular waits.
import ./units { BatchId }

part proofs/circles

// For each stuck batch, the batches that it's waiting on.
pub type Waits = Map<BatchId, List<BatchId>>

// Each of these batches waits on some other, which is waiting too.
pub spec fn are_all_stuck(waits: Waits) -> Bool {
  every _, holders in waits {
    holders.size > 0 and every holder in holders { waits.has(holder) }
  }
}

// None of the group waits on a batch that's outside it.
pub spec fn is_closed(waits: Waits, group: [BatchId]) -> Bool {
  every batch in group {
    if waits.get(batch) is some(holders) { is_among(holders, group) }
  }
}

pub spec fn is_circle(waits: Waits, group: [BatchId]) -> Bool {
  group.size > 0
    and (every batch in group { waits.has(batch) })
    and is_closed(waits, group)
    and every inner: List<BatchId> {
      if inner.size > 0 and is_among(inner, group) and is_closed(waits, inner) {
        is_among(group, inner)
      }
    }
}

// The first batch waits on the other, directly or through others, or is the other. So no group
// that has the first can be closed without it.
pub spec fn leads_to(waits: Waits, first: BatchId, other: BatchId) -> Bool {
  every group: List<BatchId> {
    if group.has(first) and is_closed(waits, group) { group.has(other) }
  }
}

pub spec fn is_among(some_of: [BatchId], all: [BatchId]) -> Bool {
  every batch in some_of { all.has(batch) }
}

pub spec fn have_same_batches(a: [BatchId], b: [BatchId]) -> Bool {
  is_among(a, b) and is_among(b, a)
}

// A batch and all those that its waits lead to, nearest first.
fn reached_from(waits: Waits, first: BatchId) -> List<BatchId> {
  proved require are_all_stuck(waits) and waits.has(first)
  claim result.first() == first and result.all_distinct(batch => batch)
  claim is_closed(waits, result)
  claim every batch in result { waits.has(batch) and leads_to(waits, first, batch) }
  claim terminates
  claim never panics

  var found: List<BatchId> = [first]
  var followed = 0
  while followed < found.size {
    invariant is_partly_reached(waits, first, found, followed)
    decreases waits.size - followed

    proof pigeonhole(found, batch => batch, waits.keys())
    holders = waits[found[followed]]
    for at, holder in holders {
      invariant is_partly_reached(waits, first, found, followed) and followed < found.size
      invariant waits[found[followed]] == holders and is_among(holders[..at], found)

      proof pigeonhole(found, batch => batch, waits.keys())
      if not found.has(holder) { found.push(holder) }
    }

    followed += 1
  }

  found
}

// Every circle, written from its lowest batch.
pub fn find(waits: Waits) -> List<List<BatchId>> {
  proved require are_all_stuck(waits)
  claim every circle in result {
    is_circle(waits, circle) and circle.all_distinct(batch => batch)
  }

  claim every circle in result {
    every batch in circle { circle[0] <= batch }
  }

  claim every lowest, _ in waits {
    if is_lowest_of_a_circle(waits, lowest) { result.has(reached_from(waits, lowest)) }
  }

  claim result.all_distinct(circle => circle[0])
  claim terminates
  claim never panics

  var found = List<List<BatchId>>()
  for first, _ in waits {
    invariant every circle in found {
      is_circle(waits, circle)
        and circle.all_distinct(batch => batch)
        and not _rest.has(circle[0])
        and every batch in circle { circle[0] <= batch }
    }

    if not is_lowest_of_a_circle(waits, first) { continue }
    proof those_reached_back_are_a_circle(waits, first)
    found.push(reached_from(waits, first))
  }

  found
}

fn is_lowest_of_a_circle(waits: Waits, first: BatchId) -> Bool {
  proved require are_all_stuck(waits) and waits.has(first)
  claim result
    == (is_reached_back(waits, first)
      and every batch in reached_from(waits, first) { first <= batch })
  claim terminates
  claim never panics

  group = reached_from(waits, first)
  group.all(batch => first <= batch) and group.all(batch => reached_from(waits, batch).has(first))
}

pub proof fn every_circle_is_found(waits: Waits, circle: [BatchId]) {
  require are_all_stuck(waits) and is_circle(waits, circle)
  claim any found in find(waits) { have_same_batches(found, circle) }

  // Each of its batches reaches just the circle, or there'd be a smaller group inside it.
  prove every batch in circle { have_same_batches(reached_from(waits, batch), circle) }

  spec lowest = lowest_of(circle)
  prove is_lowest_of_a_circle(waits, lowest)
}

pub proof fn every_wait_leads_to_a_circle(waits: Waits, batch: BatchId) {
  require are_all_stuck(waits) and waits.has(batch)
  claim any found in find(waits) { leads_to(waits, batch, found[0]) }
  decreases reached_from(waits, batch).size

  spec reached = reached_from(waits, batch)
  if reached.first_where(other => not reached_from(waits, other).has(batch)) is some(further) {
    // That batch reaches fewer than this one does.
    pigeonhole(reached_from(waits, further), other => other, reached)
    every_wait_leads_to_a_circle(waits, further)
  } else {
    those_reached_back_are_a_circle(waits, batch)
    every_circle_is_found(waits, reached)
  }
}

pub proof fn only_the_stuck_wait(waits: Waits, batch: BatchId, other: BatchId) {
  require not waits.has(batch) and leads_to(waits, batch, other)
  claim batch == other

  spec alone: List<BatchId> = [batch]
  prove is_closed(waits, alone)
}

// The batches that aren't in a circle, but whose waits lead to it.
pub fn behind(waits: Waits, circle: [BatchId]) -> List<BatchId> {
  proved require are_all_stuck(waits) and circle.size > 0
  claim every batch: BatchId {
    result.has(batch) == (not circle.has(batch) and leads_to(waits, batch, circle[0]))
  }

  prove every batch: BatchId {
    if not waits.has(batch) and leads_to(waits, batch, circle[0]) { batch == circle[0] }
  } by {
    only_the_stuck_wait(waits, batch, circle[0])
  }

  waits.keys().filter(batch => not circle.has(batch) and reached_from(waits, batch).has(circle[0]))
}
