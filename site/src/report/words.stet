// The sentences that describe an outcome.
import ../rules/clock
import ../rules/harm { Harm, Overstay }
import ../rules/holdups { Holdup, holders_during }
import ../rules/outcome { Outcome }
import ../rules/plan { Plan }
import ../rules/units { BatchId, Span, VesselId }

fn listed(names: [Text], last_joint: Str) -> Text {
  last = names.last() else return ""
  if names.size == 1 { last } else { "{names[..names.size - 1].join(", ")} {last_joint} {last}" }
}

pub fn batch_list(batches: [BatchId]) -> Text { listed(batches.map(batch => "B{batch}"), "and") }

pub fn batch_choice(batches: [BatchId]) -> Text { listed(batches.map(batch => "B{batch}"), "or") }

expect batch_list([4]) == "B4" and batch_list([4, 1, 2]) == "B4, B1 and B2"

pub fn vessel_choice(plan: Plan, vessels: [VesselId]) -> Text {
  listed(vessels.map(id => "{plan.vessel(id).name}"), "or")
}

// Why a vessel can't be removed or taken out of service, if that's because of some stage.
pub fn sole_use(plan: Plan, vessel: VesselId) -> Text? {
  stages = plan.stages_needing(vessel).map(((recipe, stage)) => "{recipe}’s {stage.name}")
  if stages.is_empty() { return none }

  is_a_twin_out = plan.vessels_of(plan.vessel(vessel).kind).any(id => plan.is_out_of_service(id))
  who = if is_a_twin_out { "it’s the only vessel in service that" } else { "only it" }
  "{plan.vessel(vessel).name} has to stay, since {who} can do {listed(stages, "and")}."
}

fn held_by(plan: Plan, vessels: [VesselId], holders: [BatchId]) -> Text {
  "{vessel_choice(plan, vessels)} (held by {batch_list(holders)})"
}

// This can follow "waits for".
pub fn cause(plan: Plan, holdup: Holdup) -> Text {
  var parts = List<Text>()
  if not holdup.holders.is_empty() { parts.push(held_by(plan, holdup.wants, holdup.holders)) }

  if not holdup.pumpers.is_empty() {
    pump = if plan.pumps == 1 { "the pump" } else { "a pump" }
    parts.push("{pump} (busy with {batch_list(holdup.pumpers)})")
  }

  parts.join(" and ")
}

pub fn wait_length(holdup: Holdup) -> Text { holdup.minutes().map(clock.length) else "forever" }

pub fn overstay(plan: Plan, holdup: Holdup) -> Text? {
  wait =
    "It waits {wait_length(holdup)} in {plan.vessel(holdup.vessel).name} for {cause(plan, holdup)}."
  "{wait} It keeps for {clock.length(try holdup.hold_limit)}, which runs out at {clock.moment(try holdup.expiry)}."
}

pub fn stage_story(plan: Plan, outcome: Outcome, batch: BatchId, stage: Int) -> Text {
  stay = outcome.stay(batch, stage) else {
    if outcome.stalls.get(batch) is some(stall) and stall.stage == stage {
      reasons = List.filled_by(
        stall.vessels.size,
        i => "B{stall.holders[i]} never leaves {plan.vessel(stall.vessels[i]).name}",
      )
      return "Never starts, since {listed(reasons, "and")}."
    }

    return "Never reached."
  }

  var sentences = List<Text>()
  queued = Span { from: plan.batch(batch).due, to: stay.entry.from }
  if stage == 0 and queued.minutes() > 0 {
    sentences.push(late_start(plan, outcome, batch, queued))
  }

  if plan.is_first_free(batch, stage) {
    sentences.push("Uses {plan.vessel(stay.step.vessel).name}.")
  }

  sentences.push("Works from {clock.moment(stay.entry.to)} to {clock.moment(stay.ready)}.")
  if outcome.holdup(batch, stage) is some(holdup) {
    sentences.push("Waits {wait_length(holdup)} for {cause(plan, holdup)}.")
  }

  if stay.exit is some(exit) {
    sentences.push(
      if exit.pump is none {
        "Stays here for its next stage."
      } else {
        "Pumped out by {clock.moment(exit.span.to)}."
      }
    )
  }

  sentences.join(" ")
}

fn late_start(plan: Plan, outcome: Outcome, batch: BatchId, queued: Span) -> Text {
  late = "Starts {clock.length(queued.minutes())} late"
  if not plan.is_first_free(batch, 0) { return "{late}." }

  wants = plan.would_do(batch, 0)
  "{late}, waiting for {held_by(plan, wants, holders_during(outcome.stays, wants, queued))}."
}

// How the same batches differ between two plans, and which first-free stages take a new vessel.
pub fn changes(before: Plan, after: Plan, outcome: Outcome) -> List<Text> {
  var sentences = List<Text>()
  for id, batch in after.batches {
    earlier = before.batches.get(id) else continue
    delay = batch.due - earlier.due
    if delay != 0 {
      shift = "{clock.length(delay.abs())} {if delay > 0 { "later" } else { "earlier" }}"
      sentences.push("B{id} is due {shift}, at {clock.moment(batch.due)}.")
    }

    for index, stage in after.recipe_of(id).stages {
      (was, now) = (earlier.route.get(index) else none, batch.route[index])
      if was != now {
        change = match now {
          none => "becomes first free"
          some(pin) if was is none => "is pinned to {after.vessel(pin).name}"
          some(pin) => "moves to {after.vessel(pin).name}"
        }

        sentences.push("B{id}’s {stage.name} {change}.")
      }

      if now is none
          and outcome.vessel(id, index) is some(taken)
          and not before.vessels.has(taken) {
        sentences.push("B{id}’s {stage.name} uses {after.vessel(taken).name}.")
      }
    }
  }

  sentences
}

pub fn harm_story(plan: Plan, harm: Harm) -> Text {
  match harm.fate {
    :stuck => "B{harm.batch} gets stuck."
    :held_longer(worse) => "B{harm.batch} is {overstay_list(plan, harm.batch, worse)}."
    :freed(worse) => "B{harm.batch} is freed, but is {overstay_list(plan, harm.batch, worse)}."
  }
}

fn overstay_list(plan: Plan, batch: BatchId, worse: [Overstay]) -> Text {
  worse
    .map(it => {
      stage = plan.recipe_of(batch).stages[it.stage]
      was = if it.was == 0 { "within it" } else { "{clock.length(it.was)} past" }
      "{clock.length(it.now)} past its limit after {stage.name}, where it was {was}"
    })
    .join("; and ")
}
