// The sentences that describe an outcome.
import ../rules/clock
import ../rules/holdups { Holdup }
import ../rules/plan { Plan }
import ../rules/units { BatchId }

pub fn batch_list(batches: [BatchId]) -> Text {
  var names = batches.map(batch => "B{batch}")
  last = names.pop() else return ""
  if names.is_empty() { last } else { "{names.join(", ")} and {last}" }
}

expect batch_list([4]) == "B4" and batch_list([4, 1, 2]) == "B4, B1 and B2"

// This can follow "waits for".
pub fn cause(plan: Plan, holdup: Holdup) -> Text {
  var parts = List<Text>()
  if holdup.wants is some(vessel) and not holdup.holders.is_empty() {
    parts.push("{plan.vessel(vessel).name} (held by {batch_list(holdup.holders)})")
  }

  if not holdup.pumpers.is_empty() {
    pump = if plan.pumps == 1 { "the pump" } else { "a pump" }
    parts.push("{pump} (busy with {batch_list(holdup.pumpers)})")
  }

  parts.join(" and ")
}

pub fn wait_length(holdup: Holdup) -> Text { holdup.minutes().map(clock.length) else "forever" }

pub fn overstay(plan: Plan, holdup: Holdup) -> Text? {
  wait =
    "It waits {wait_length(holdup)} in {plan.vessel(holdup.vessel).name} for {cause(plan, holdup)}."
  "{wait} It keeps for {clock.length(try holdup.hold_limit)}, which runs out at {clock.moment(try holdup.expiry)}."
}
