import ./drawn { Draw, drawn_plan, fixed_draws }
import ./outcome { Outcome, Totals }
import ./plan { Plan }

// A plain model, which watches a stay once a minute and notes who's in its way. It shares no helper
// with `explain`.
fn watch(plan: Plan, stay: Stay, stays: [Stay]) -> Holdup? {
  var seen = Holdup {
    batch: stay.batch,
    stage: stay.stage,
    vessel: stay.step.vessel,
    wants: vessels_that_would_do(plan, stay.batch, stay.stage + 1),
    from: stay.ready,
    to: stay.exit?.span.from,
    hold_limit: plan.recipe_of(stay.batch).stages[stay.stage].hold_limit,
    expiry: none,
  }

  // An endless wait is watched until the plant is still and its limit has run out.
  end = seen.to else (still_from(stays) + (seen.hold_limit else 0) + 1)
  for minute in stay.ready..end {
    if minute - stay.ready == seen.hold_limit { seen.expiry = minute }
    var holders = seen.wants.flat_map(vessel => stays.filter(it => {
      it.step.vessel == vessel and it.entry.from <= minute < (it.exit?.span.to else end)
    }))

    if holders.size < seen.wants.size { holders.clear() }
    for holder in holders {
      if not seen.holders.has(holder.batch) { seen.holders.push(holder.batch) }
    }

    if not holders.is_empty() { continue }
    pumpers = stays.filter(it => it.exit is some(exit) and exit.span.from <= minute < exit.span.to)
    expect pumpers.size == plan.pumps
    for pumper in pumpers {
      if not seen.pumpers.has(pumper.batch) { seen.pumpers.push(pumper.batch) }
    }
  }

  if end == stay.ready { none } else { seen }
}

fn vessels_that_would_do(plan: Plan, batch: BatchId, index: Int) -> List<VesselId> {
  stage = plan.recipe_of(batch).stages.get(index) else return []
  pin = plan.batch(batch).route[index]
  plan.vessels_of(stage.kind)
    .filter(vessel => plan.vessel(vessel).in_service)
    .filter(
      vessel => (pin is none or pin == vessel) and (stage.limited_to else [vessel]).has(vessel)
    )
}

fn still_from(stays: [Stay]) -> Minute {
  stays.flat_map(stay => [stay.ready, stay.exit?.span.to else 0]).max() else 0
}

// Batches that are pumped at the same time may be named in any order.
fn with_sorted_pumpers(holdup: Holdup) -> Holdup {
  Holdup { ..holdup, pumpers: holdup.pumpers.sorted() }
}

fn expect_watched_holdups(plan: Plan) {
  outcome = Outcome(plan)
  watched = outcome.stays.filter_map(stay => watch(plan, stay, outcome.stays))
  expect outcome.holdups.map(with_sorted_pumpers)
    == watched.sorted_by(it => (it.from, it.batch)).map(with_sorted_pumpers)

  starts = outcome.stays.filter(stay => stay.stage == 0)
  for start in starts {
    wait = Span { from: plan.batch(start.batch).due, to: start.entry.from }
    if wait.minutes() == 0 { continue }
    wants = vessels_that_would_do(plan, start.batch, 0)
    in_the_way = outcome.stays.filter(it => {
      wants.has(it.step.vessel)
        and it.entry.from < wait.to
        and wait.from < (it.exit?.span.to else wait.to)
    })

    expect holders_during(outcome.stays, wants, wait).sorted()
      == plan.batches.keys().filter(id => in_the_way.any(it => it.batch == id))
  }

  expected = Totals {
    stuck: plan.batches.keys()
      .filter(id => outcome.stay(id, plan.batch(id).route.size - 1) is none),
    never_started: plan.batches.size - starts.size,
    stages_undone: plan.batches.values().sum(batch => batch.route.size) - outcome.stays.size,
    held_too_long: watched.filter(it => it.expiry is not none).map(it => (it.batch, it.stage)),
    blocked: watched.sum(it => (it.to else it.from) - it.from),
    queued: starts.sum(stay => stay.entry.from - plan.batch(stay.batch).due),
    last_move: still_from(outcome.stays),
  }

  expect Totals { ..outcome.totals, held_too_long: outcome.totals.held_too_long.sorted() }
    == expected
  expect Totals(plan) == outcome.totals
}

test "holdups name just the batches that were in the way, and the totals add them up" (draw: Draw) {
  expect_watched_holdups(drawn_plan(draw))
}

test "the fixed draws' holdups and totals are as a minute-by-minute watch finds them" {
  for draw in fixed_draws() { expect_watched_holdups(drawn_plan(draw)) }
}
