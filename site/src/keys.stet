import widgets/shortcuts { Command, Listener }
import ./chart/aim { snap_minutes }
import ./chart/gesture
import ./desk
import ./rules/units { BatchId }
import ./selection
import ./shown

pub type Shortcut = undo | redo | remove | deselect

pub live commands = [
  Command { id: Shortcut.undo, label: "Undo", keys: "mod+z" },
  Command { id: Shortcut.redo, label: "Redo", keys: "mod+shift+z" },
  Command { id: Shortcut.remove, label: "Remove the selected batch", keys: "delete" },
  Command { id: Shortcut.deselect, label: "Cancel a drag, or select nothing", keys: "escape" },
]

var listener = Listener()

pub fn press(key: KeyEvent) {
  if gesture.is_dragging {
    if key.key == "Escape" { gesture.cancel() }
    return
  }

  shortcut = @listener.press(key, @commands) else return
  match shortcut {
    :undo => desk.step_back()
    :redo => desk.step_forward()
    :remove => selection.remove()
    :deselect => selection.clear()
  }
}

// The arrow keys move the stage that has the focus. They go by what's drawn, so they're ignored
// while that may not be the latest plan.
pub fn press_on_stage(batch: BatchId, stage: Int, key: KeyEvent) {
  if not shown.is_settled or key.alt or key.ctrl or key.meta { return }

  minutes = if key.shift { 60 } else { snap_minutes }
  match key.key {
    "ArrowLeft" => shift(batch, -minutes)
    "ArrowRight" => shift(batch, minutes)
    "ArrowUp" => change_lane(batch, stage, -1)
    "ArrowDown" => change_lane(batch, stage, 1)
    else => return
  }

  key.prevent_default()
  selection.choose(batch)
}

fn shift(batch: BatchId, minutes: Int) {
  desk.change(plan => plan.set_due(batch, plan.batch(batch).due + minutes))
}

// A first-free stage that never starts is only in the queue, which is below every vessel.
fn change_lane(batch: BatchId, stage: Int, step: Int) {
  choices = shown.plan.vessels_for(shown.plan.recipe_of(batch).stages[stage])
  pin = shown.plan.batch(batch).route[stage]
  lane = if pin is none { shown.outcome.vessel(batch, stage) } else { pin }
  neighbor =
    choices.get((choices.find_where(id => id == lane) else choices.size) + step) else return
  desk.change(plan => plan.set_vessel(batch, stage, neighbor))
}
