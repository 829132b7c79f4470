import icons { Icon }
import widgets/dialog
import widgets/menus
import ./desk
import ./floor/playhead
import ./plant { PlantEditor }
import ./rules/examples { Example }
import ./rules/plan { Plan }

// Undo would bring the old plan back, but not after a reload, so this asks before losing any work.
action replace_plan(next: Plan) {
  skip if running

  if not Example.all.any(example => example.plan() == desk.plan) {
    detail = "Your vessels, recipes and batches will all be replaced."
    if not await dialog.confirm("Replace your plan?", detail: detail, accept: "Replace") { return }
  }

  desk.select(none)
  playhead.reset()
  desk.commit(next)
}

pub view Toolbar() {
  var is_editing_plant = false

  <div class="row toolbar">
    <button
      class="ghost icon"
      aria-label="Undo"
      data-tip="Undo"
      disabled={not desk.can_undo}
      on.click={desk.step_back()}
    >
      <Icon name={icons.undo_2}/>
    </button>
    <button
      class="ghost icon"
      aria-label="Redo"
      data-tip="Redo"
      disabled={not desk.can_redo}
      on.click={desk.step_forward()}
    >
      <Icon name={icons.redo_2}/>
    </button>
    <button class="ghost" disabled={desk.is_previewing} on.click={@is_editing_plant = true}>
      <Icon name={icons.factory}/>"Plant"
    </button>
    <menus.Menu class="ghost" disabled={desk.is_previewing}>
      view label() { "Examples" <Icon name={icons.chevron_down}/> }
      for example in Example.all {
        <menus.MenuItem on.click={replace_plan(example.plan())}>{example.title}</menus.MenuItem>
      }
    </menus.Menu>
    <menus.Menu class="ghost" disabled={desk.is_previewing}>
      view label() { "Plan" <Icon name={icons.chevron_down}/> }
      <menus.MenuItem on.click={desk.change(plan => plan.clear_batches())}>
        "Remove all batches"
      </menus.MenuItem>
    </menus.Menu>
  </div>
  if @is_editing_plant { <PlantEditor on.close={@is_editing_plant = false}/> }
}
