// A press takes the focus from the Due field, whose time then counts. Drawing that at once would
// move things from under the pointer, so the page holds still until the press is over.
import browser
import ./chart/gesture
import ./desk

fn due_field() -> HTMLInputElement? {
  document.query_selector("#due:focus")?.as<HTMLInputElement>()
}

// A finger that drags, unlike one that taps, leaves the focus where it was.
pub fn begin_drag() {
  field = due_field() else return
  desk.hold_still()
  field.blur()
}

// A tap sends the mouse's events too. A click has found its target by the time that it's captured,
// and that target's handler then works on the latest plan.
task follow_presses {
  window.on_mousedown(press => {
    // These open a picker, which may keep the release to itself.
    is_on_picker = press.target?.as<Element>()?.matches("select, #due") == true
    if press.button == 0 and not is_on_picker and due_field() is not none { desk.hold_still() }
  }, capture: true)

  window.on_click(_ => desk.catch_up(), capture: true)
  await until false
}

task end_without_a_click {
  run while desk.is_held and not gesture.is_dragging

  await Window.wait_for(["mouseup", "contextmenu", "dragend"])
  _ = await Window.next_frame()
  desk.catch_up()
}
