// The plan that's being worked on, and how it's changed, previewed, undone and saved.
//
//   saved_plan   is the one that's kept in the browser, and that Undo steps through.
//   latest_plan  is the preview's while there is one, and otherwise the saved one. Edits go to it.
//
// What the page draws can lag behind that or run ahead of it, and is in shown.stet.
import storage
import extra/undo
import widgets/toasts
import ./rules/examples { Example }
import ./rules/plan { Plan }

pub const plan_key = "plan"

// What a preview began with.
pub table PreviewKind | title: Str                            | keep: Str {
  tank                | "Preview with one more tank"          | "Keep the tank"
  fix                 | "Preview of a fix"                    | "Keep the fix"
  first_free          | "Preview with every stage first free" | "Keep first free"
}

// A plan that's being tried. `based_on` is the saved plan that it would replace.
data Preview { kind: PreviewKind, plan: Plan, based_on: Plan }

live saved = storage.slot(plan_key, Example.busy_day.plan(), on.outside_change: follow_other_tab())
var history = undo.History<Plan>.new(max_steps: 200)

// While there's a preview, changes go to it and nothing is saved.
var preview: Preview? = none
pub live preview_kind = @preview?.kind
pub live is_previewing = @preview is not none

pub live saved_plan = @saved.value
pub live latest_plan = @preview?.plan else @saved_plan

pub live is_unreadable = @saved.is_unreadable
pub live can_undo = @history.can_undo() and not @is_previewing
pub live can_redo = @history.can_redo() and not @is_previewing

// Makes a change as one step for Undo. `next` must be made from `latest_plan`, or replace it whole.
pub fn commit(next: Plan) {
  if edit @preview is some(open) {
    open.plan = next
  } else if not next.is_same_as(@saved.value) {
    @history.record(@saved.value)
    @saved.set(next)
  } else if @saved.has_failed {
    // There's nothing to undo, but the browser doesn't have this plan yet, so try saving it again.
    @saved.set(next)
  }
}

pub fn change(make_change: fn(edit Plan)) {
  var next = copy @latest_plan
  make_change(edit next)
  commit(next)
}

// A fix that's found during a preview adds to it.
pub fn begin_preview(kind: PreviewKind, take next: Plan) {
  @preview = Preview { kind: @preview_kind else kind, plan: next, based_on: @saved.value }
}

pub fn discard_preview() { @preview = none }

pub fn keep_preview() {
  if @preview.take() is some(kept) { commit(kept.plan) }
}

pub fn step_back() {
  if not @can_undo { return }
  var earlier = copy @saved.value
  if @history.undo(edit earlier) { @saved.set(earlier) }
}

pub fn step_forward() {
  if not @can_redo { return }
  var later = copy @saved.value
  if @history.redo(edit later) { @saved.set(later) }
}

// Saves the plan in place of a text that couldn't be read. That's removed first, since there may be
// no room for the slot to copy it.
pub fn replace_unreadable() {
  standing_in = copy @saved.value
  _ = Storage.set(:local, plan_key, none)
  @saved.set(standing_in)
}

// Anything that's based on the old plan would erase the other tab's work.
fn follow_other_tab() {
  @history.clear()

  // A tab that replaces an unreadable save writes the same plan that this one has.
  based_on = @preview?.based_on else return
  if based_on.is_same_as(@saved.value) { return }

  discard_preview()

  // This stays until it's dismissed, since the engineer is looking at the other tab.
  toasts.show("The preview ended because another tab changed the plan.", duration: 0s)
}
