// The dialog for the plant's vessels and pumps. Each change is made at once.
import icons { Icon }
import widgets/dialog
import widgets/toasts
import ./desk
import ./report/words
import ./rules/plan { Pumps, Vessel, max_vessels }
import ./rules/recipe { Kind, Name }
import ./rules/units { VesselId }
import ./shown
import ./symbols { KindIcon }

pub view PlantEditor(on.close) {
  <dialog.Dialog class="plant" aria-label="Vessels and pumps" on.close={on.close()}>
    <h2>"Vessels and pumps"</h2>
    <div class="kinds">
      for kind in Kind.all { <Vessels kind={kind}/> }
    </div>
    <p>
      "A vessel’s stages become first free when it’s removed or taken out of service. One of each kind has to stay."
    </p>
    <footer>
      <label>
        "Transfer pumps"
        <select value={Int(shown.plan.pumps)} on.change={set_pumps(value)}>
          for count in 1..=4 { <option value={count}>"{count}"</option> }
        </select>
      </label>
      <button class="primary" on.click={on.close()}>"Done"</button>
    </footer>
  </dialog.Dialog>
}

fn set_pumps(count: Int) {
  if Pumps.of(count) is some(pumps) { desk.change(plan => plan.set_pumps(pumps)) }
}

view Vessels(kind: Kind) {
  <div class="kind">
    <h3><KindIcon kind={kind}/>"{kind.label}s"</h3>
    for id, vessel in shown.plan.vessels key id {
      if vessel.kind == kind { <VesselRow id={id} vessel={vessel}/> }
    }
    <button
      class="small"
      disabled={shown.plan.vessels.size == max_vessels}
      on.click={desk.change(plan => _ = plan.add_vessel(kind))}
    >
      <Icon name={icons.plus}/>"Add a {kind.name}"
    </button>
  </div>
}

fn rename(id: VesselId, typed: Str) {
  name = Name.of(typed.trim()) else return toasts.show("A vessel needs a name.")
  var next = copy desk.latest_plan
  if next.rename_vessel(id, name) {
    desk.commit(next)
  } else {
    toasts.show("Another vessel is called {name}.")
  }
}

view VesselRow(id: VesselId, vessel: Vessel) {
  <div class="vessel">
    <input
      aria-label="Name of {vessel.name}"
      maxlength="40"
      value="{vessel.name}"
      on.change={rename(id, value)}
    />
    <button
      class="ghost icon"
      aria-label="Remove {vessel.name}"
      aria-describedby="needed-{id}"
      disabled={not shown.plan.can_remove(id)}
      on.click={desk.change(plan => plan.remove_vessel(id))}
    >
      <Icon name={icons.trash_2}/>
    </button>
    <label>
      <input
        type="checkbox"
        aria-label="In service: {vessel.name}"
        aria-describedby="needed-{id}"
        checked={vessel.in_service}
        disabled={not shown.plan.can_take_out(id)}
        on.change={desk.change(plan => plan.set_in_service(id, checked))}
      />
      "In service"
    </label>
    <small id="needed-{id}">{words.sole_use(shown.plan, id) else ""}</small>
  </div>
}
