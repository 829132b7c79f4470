import browser
import icons { Icon }
import json
import uploads
import widgets/dialog
import widgets/menus
import widgets/toasts
import ./desk
import ./floor/playhead
import ./help { Help }
import ./plant { PlantEditor }
import ./rules/examples { Example }
import ./rules/plan { Plan }
import ./selection
import ./shown

// Undo would bring the old plan back, but not after a reload, so this asks before losing any work.
action replace_plan(next: Plan) {
  skip if running

  if not Example.all.any(example => example.plan().is_same_as(shown.plan)) {
    detail = "Your vessels, recipes and batches will all be replaced."
    if not await dialog.confirm("Replace your plan?", detail: detail, accept: "Replace") { return }
  }

  selection.clear()
  playhead.reset()
  desk.commit(next)
}

action open_file(file: File) {
  queue if running

  opened = json.try_decode<Plan>(await Files.read_text(file) else "") else {
    toasts.show("{Files.name(file)} isn’t a plan that this page can read.", kind: :error)
    return
  }

  if opened.repeated_name() is some(name) {
    toasts.show("{Files.name(file)} has more than one vessel called {name}.", kind: :error)
  } else {
    replace_plan(opened)
  }
}

fn download() {
  Files.download(File([json.encode(desk.saved_plan)], "plan.json"))
}

pub view Toolbar() {
  var is_editing_plant = false
  var shows_help = false

  <div class="row toolbar">
    <IconButton label="Undo" disabled={not desk.can_undo} on.click={desk.step_back()}>
      <Icon name={icons.undo_2}/>
    </IconButton>
    <IconButton label="Redo" disabled={not desk.can_redo} on.click={desk.step_forward()}>
      <Icon name={icons.redo_2}/>
    </IconButton>
    <button class="ghost" disabled={desk.is_previewing} on.click={@is_editing_plant = true}>
      <Icon name={icons.factory}/>"Plant"
    </button>
    <menus.Menu class="ghost" disabled={desk.is_previewing}>
      view label() { "Examples" <Icon name={icons.chevron_down}/> }
      for example in Example.all {
        <menus.MenuItem on.click={replace_plan(example.plan())}>{example.title}</menus.MenuItem>
      }
    </menus.Menu>
    <FileButtons/>
    <IconButton label="Help" on.click={@shows_help = true}>
      <Icon name={icons.circle_help}/>
    </IconButton>
  </div>
  if @is_editing_plant { <PlantEditor on.close={@is_editing_plant = false}/> }
  if @shows_help { <Help on.close={@shows_help = false}/> }
}

view FileButtons() {
  <uploads.FileButton
    class="ghost icon"
    aria-label="Open a plan"
    data-tip="Open a plan"
    accept=".json"
    multiple={false}
    disabled={desk.is_previewing}
    on.files={for file in value { open_file(file) }}
  >
    <Icon name={icons.folder_open}/>
  </uploads.FileButton>
  <IconButton label="Download the plan" disabled={desk.is_previewing} on.click={download()}>
    <Icon name={icons.download}/>
  </IconButton>
}

view IconButton(label: Str, children: view(), ...button) {
  <button class="ghost icon" aria-label={label} data-tip={label} ...>children()</button>
}
