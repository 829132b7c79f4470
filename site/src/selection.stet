// The batch that's picked out on the chart, and open in the inspector.
import ./desk
import ./rules/units { BatchId }
import ./shown

var chosen: BatchId? = none

pub live batch = if @chosen is some(id) and shown.plan.batches.has(id) { @chosen } else { none }

pub fn choose(id: BatchId) { @chosen = id }

pub fn clear() { @chosen = none }

// A preview keeps the same batches, or its figures couldn't be compared with the plan's.
pub fn remove() {
  if desk.is_previewing { return }
  id = @batch else return
  desk.change(plan => plan.remove_batch(id))
  clear()
}
