// Which batches pay for a change to a plan.
import ./holdups
import ./outcome { Outcome, hold_limit }
import ./plan { Plan }
import ./promises { has_only_planned_stays, is_further_past, is_harmed }
import ./timeline { Stay }
import ./units { BatchId }

// How many minutes a stage is past its hold limit, and how many it was.
pub data Overstay { stage: Int, now: Int, was: Int }

// `freed` is for a batch that was stuck before. Each list has the stages that got worse.
pub type Fate = stuck | held_longer(List<Overstay>) | freed(List<Overstay>)

pub data Harm { batch: BatchId, fate: Fate }

pub fn harms(before: Plan, after: Plan) -> List<Harm> {
  claim every id: BatchId {
    is_harmed(before, after, id) == any harm in result { harm.batch == id }
  }

  claim every i in 1..result.size { result[i - 1].batch < result[i].batch }

  (was, now) = (Outcome(before), Outcome(after))
  var found = List<Harm>()
  for batch, _ in before.batches {
    invariant every id: BatchId {
      (not _rest.has(id) and is_harmed(before, after, id)) == any harm in found { harm.batch == id }
    }

    invariant found.all_distinct(harm => harm.batch)

    if now.stalls.has(batch) {
      if not was.stalls.has(batch) { found.push(Harm { batch, fate: :stuck }) }
      continue
    }

    worse = overstays(before, was.stays, after, now.stays, batch)
    if worse.is_empty() { continue }
    fate: Fate = if was.stalls.has(batch) { :freed(worse) } else { :held_longer(worse) }
    found.push(Harm { batch, fate })
  }

  found.sorted_by(harm => harm.batch)
}

fn overstays(
  before: Plan,
  earlier: [Stay],
  after: Plan,
  later: [Stay],
  batch: BatchId,
) -> List<Overstay> {
  proved require has_only_planned_stays(before, earlier) and has_only_planned_stays(after, later)
  claim result.is_empty() == not any stay in later {
    stay.batch == batch and is_further_past(before, earlier, after, stay)
  }

  var found = List<Overstay>()
  for stay in later {
    if stay.batch != batch { continue }
    now = minutes_past(after, stay) else panic("a batch that finishes waits forever")
    was = match earlier.first_where(it => it.batch == batch and it.stage == stay.stage) {
      // Nothing is further past than a wait that never ended.
      some(same) => minutes_past(before, same) else continue
      none => 0
    }

    if now > was { found.push(Overstay { stage: stay.stage, now, was }) }
  }

  found
}

// This is none if the mix is held too long and its wait never ends.
fn minutes_past(plan: Plan, stay: Stay) -> Int? {
  expiry = holdups.expiry(stay, hold_limit(plan, stay)) else return 0
  (try stay.exit).span.from - expiry
}
