// The plan that's being worked on, and what comes of it.
import storage
import extra/undo
import ./rules/examples { Example }
import ./rules/outcome { Outcome }
import ./rules/plan { Plan }
import ./rules/units { BatchId }

live saved = storage.slot("plan", Example.busy_day.plan(), on.outside_change: follow_other_tab())
var history = undo.History<Plan>.new(max_steps: 200)

// The plan as it would be if what's being dragged were let go now.
var dragged: Plan? = none

pub live resting_plan = @saved.value
pub live resting_outcome = Outcome(@resting_plan)

// These two are what the page shows.
pub live plan = @dragged else @resting_plan
pub live outcome = if @dragged is some(moved) { Outcome(moved) } else { @resting_outcome }

var chosen: BatchId? = none
pub live selected = if @chosen is some(batch) and @plan.batches.has(batch) { @chosen } else { none }

pub live is_unreadable = @saved.is_unreadable
pub live can_undo = @history.can_undo()
pub live can_redo = @history.can_redo()

pub fn select(batch: BatchId?) { @chosen = batch }

pub fn show_dragged(take next: Plan?) { @dragged = next }

// Makes a change as one step for Undo.
pub fn commit(next: Plan) {
  if next == @saved.value { return }
  @history.record(@saved.value)
  @saved.set(next)
}

pub fn change(make_change: fn(edit Plan)) {
  var next = copy @saved.value
  make_change(edit next)
  commit(next)
}

pub fn remove_selected() {
  batch = @selected else return
  change(next => next.remove_batch(batch))
  @chosen = none
}

pub fn step_back() {
  var earlier = copy @saved.value
  if @history.undo(edit earlier) { @saved.set(earlier) }
}

pub fn step_forward() {
  var later = copy @saved.value
  if @history.redo(edit later) { @saved.set(later) }
}

// Anything that's based on the old plan would erase the other tab's work.
fn follow_other_tab() { @history.clear() }
