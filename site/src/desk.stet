// The plan that's being worked on, and what comes of it.
import ./rules/examples { Example }
import ./rules/outcome { Outcome }

pub live plan = Example.busy_day.plan()
pub live outcome = Outcome(@plan)
