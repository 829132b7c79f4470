// The plan that the page draws. That's `desk.latest_plan`, except while the pointer is down:
//
//   resting_plan  is the latest plan, or the one that was on the page when it froze.
//   plan          is what a drag would leave if it were let go now, or else the resting plan.
//
// So views read these, but an edit that's made from them could save a drag, or lose a typed time.
//
// A press takes the focus from the Due field, whose time then counts. Drawing that at once would
// move things from under the pointer, so the page freezes until the press is over.
import browser
import ./chart/gesture
import ./desk
import ./rules/outcome { Outcome }
import ./rules/plan { Plan }

var frozen: Plan? = none
var dragged: Plan? = none

pub live resting_plan = @frozen else desk.latest_plan
pub live resting_outcome = Outcome(@resting_plan)

pub live plan = @dragged else @resting_plan
pub live outcome = if @dragged is some(moved) { Outcome(moved) } else { @resting_outcome }

// While this is true, `plan` is sure to be the latest plan.
pub live is_settled = @frozen is none and not gesture.is_dragging

// A finger that drags, unlike one that taps, leaves the focus where it was.
pub fn begin_drag() {
  field = due_field() else return
  freeze()
  field.blur()
}

// `landing` is none while letting go would change nothing.
pub fn follow_drag(take landing: Plan?) { @dragged = landing }

pub fn end_drag() {
  @dragged = none
  thaw()
}

fn freeze() { @frozen = @resting_plan }

fn thaw() { @frozen = none }

fn due_field() -> HTMLInputElement? {
  document.query_selector("#due:focus")?.as<HTMLInputElement>()
}

// A tap sends the mouse's events too. A click has found its target by the time that it's captured,
// so the page thaws before that target's handler runs.
task follow_presses {
  window.on_mousedown(press => {
    // These open a picker, which may keep the release to itself.
    is_on_picker = press.target?.as<Element>()?.matches("select, #due") == true
    if press.button == 0 and not is_on_picker and due_field() is not none { freeze() }
  }, capture: true)

  window.on_click(_ => thaw(), capture: true)
  await until false
}

task thaw_without_a_click {
  run while @frozen is not none and not gesture.is_dragging

  await Window.wait_for(["mouseup", "contextmenu", "dragend"])
  _ = await Window.next_frame()
  thaw()
}
