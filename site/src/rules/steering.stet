// What a search steers by, as it makes one change at a time.
import ./outcome { Totals, Trouble }
import ./plan { Plan }

// Freeing a batch can take several changes, of which the first only gets it further, and may spoil
// a mix. `headway` takes such a step, and `caution` doesn't.
pub type Steering = headway | caution

// Less is better.
pub fn Steering.rank(self, plan: Plan) -> (Int, Int, Trouble) {
  totals = Totals(plan)
  (totals.stuck.size, if self == :headway { totals.stages_undone } else { 0 }, totals.trouble())
}

// Headway is worth nothing in itself, so its plan is only kept if it ends up with less trouble.
pub fn best_of(search: fn(Steering) -> Plan) -> Plan {
  bold = search(:headway)
  totals = Totals(bold)
  if totals.stuck.is_empty() { return bold }

  cautious = search(:caution)
  if totals.trouble() < Totals(cautious).trouble() { bold } else { cautious }
}
