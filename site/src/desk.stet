// The plan that's being worked on, and what comes of it.
import storage
import extra/undo
import widgets/toasts
import ./rules/examples { Example }
import ./rules/outcome { Outcome }
import ./rules/plan { Plan }
import ./rules/units { BatchId }

pub const plan_key = "plan"

// What a preview began with.
pub table PreviewKind | title: Str                            | keep: Str {
  tank                | "Preview with one more tank"          | "Keep the tank"
  fix                 | "Preview of a fix"                    | "Keep the fix"
  first_free          | "Preview with every stage first free" | "Keep first free"
}

// A plan that's being tried. `based_on` is the saved plan that it would replace.
data Preview { kind: PreviewKind, plan: Plan, based_on: Plan }

live saved = storage.slot(plan_key, Example.busy_day.plan(), on.outside_change: follow_other_tab())
var history = undo.History<Plan>.new(max_steps: 200)

// The plan as it would be if what's being dragged were let go now.
var dragged: Plan? = none

// While there's a preview, changes go to it and nothing is saved.
var preview: Preview? = none
pub live preview_kind = @preview?.kind
pub live is_previewing = @preview is not none

pub live saved_plan = @saved.value
pub live latest_plan = @preview?.plan else @saved_plan

// The plan that stays on the page through a press, though `latest_plan` has changed (press.stet).
var held: Plan? = none
pub live is_held = @held is not none

pub live resting_plan = @held else @latest_plan
pub live resting_outcome = Outcome(@resting_plan)

// These two are what the page shows.
pub live plan = @dragged else @resting_plan
pub live outcome = if @dragged is some(moved) { Outcome(moved) } else { @resting_outcome }

var chosen: BatchId? = none
pub live selected = if @chosen is some(batch) and @plan.batches.has(batch) { @chosen } else { none }

pub live is_unreadable = @saved.is_unreadable
pub live can_undo = @history.can_undo() and not @is_previewing
pub live can_redo = @history.can_redo() and not @is_previewing

pub fn select(batch: BatchId?) { @chosen = batch }

pub fn show_dragged(take next: Plan?) { @dragged = next }

pub fn hold_still() { @held = @resting_plan }

pub fn catch_up() { @held = none }

// Makes a change as one step for Undo. `next` must be made from `latest_plan`, or replace it whole.
pub fn commit(next: Plan) {
  if edit @preview is some(open) {
    open.plan = next
  } else if not next.is_same_as(@saved.value) {
    @history.record(@saved.value)
    @saved.set(next)
  } else if @saved.has_failed {
    // There's nothing to undo, but the browser doesn't have this plan yet, so try saving it again.
    @saved.set(next)
  }
}

pub fn change(make_change: fn(edit Plan)) {
  var next = copy @latest_plan
  make_change(edit next)
  commit(next)
}

// A fix that's found during a preview adds to it.
pub fn begin_preview(kind: PreviewKind, take next: Plan) {
  @chosen = none
  @preview = Preview { kind: @preview_kind else kind, plan: next, based_on: @saved.value }
}

pub fn discard_preview() { @preview = none }

pub fn keep_preview() {
  if @preview.take() is some(kept) { commit(kept.plan) }
}

// A preview keeps the same batches, or its figures couldn't be compared with the plan's.
pub fn remove_selected() {
  if @is_previewing { return }
  batch = @selected else return
  change(next => next.remove_batch(batch))
  @chosen = none
}

pub fn step_back() {
  if not @can_undo { return }
  var earlier = copy @saved.value
  if @history.undo(edit earlier) { @saved.set(earlier) }
}

pub fn step_forward() {
  if not @can_redo { return }
  var later = copy @saved.value
  if @history.redo(edit later) { @saved.set(later) }
}

// Saves the plan in place of a text that couldn't be read. That's removed first, since there may be
// no room for the slot to copy it.
pub fn replace_unreadable() {
  standing_in = copy @saved.value
  _ = Storage.set(:local, plan_key, none)
  @saved.set(standing_in)
}

// Anything that's based on the old plan would erase the other tab's work.
fn follow_other_tab() {
  @history.clear()

  // A tab that replaces an unreadable save writes the same plan that this one has.
  based_on = @preview?.based_on else return
  if based_on.is_same_as(@saved.value) { return }

  discard_preview()

  // This stays until it's dismissed, since the engineer is looking at the other tab.
  toasts.show("The preview ended because another tab changed the plan.", duration: 0s)
}
