// Trying a change on the chart before it's made.
import icons { Icon }
import router
import widgets/toasts
import ./desk { PreviewKind }
import ./report/words
import ./rules/extra_tank
import ./rules/fixes { Problem }
import ./rules/harm { harms }
import ./rules/plan { Plan, max_vessels }
import ./selection
import ./shown

// A preview is made from the plan that's shown. A click thaws the page first, so that has any due
// time that was just typed.
fn open(kind: PreviewKind, plan: Plan) {
  selection.clear()
  desk.begin_preview(kind, plan)
  Window.focus("preview")
}

fn preview_tank() {
  if extra_tank.add(shown.plan) is some(enlarged) {
    open(:tank, enlarged)
  } else {
    toasts.show("The plant is full, at {max_vessels} vessels.")
  }
}

fn all_first_free(plan: Plan) -> Plan {
  var freed = copy plan
  freed.free_every_stage()
  freed
}

// The press on the button can enter a typed due time. The page is frozen until the click, so the
// button is still there even if that time has ended its problem.
fn preview_fix(problem: Problem) {
  if fixes.is_solved(problem, shown.outcome.totals) {
    toasts.show("The time that you typed has already ended this.")
  } else if fixes.find(shown.plan, problem) is some(fixed) {
    open(:fix, fixed)
  } else {
    toasts.show("No single move or delay was found that ends this and harms no other batch.")
  }
}

pub view FixButton(problem: Problem, subject: Str) {
  <button class="small" aria-label="Find a fix for {subject}" on.click={preview_fix(problem)}>
    <Icon name={icons.wand_sparkles}/>"Find a fix"
  </button>
}

pub view FirstFreeButton() {
  <button disabled={desk.is_previewing} on.click={open(:first_free, all_first_free(shown.plan))}>
    <Icon name={icons.shuffle}/>"Preview all first free"
  </button>
}

pub view TankButton() {
  <button class="primary" disabled={desk.is_previewing} on.click={preview_tank()}>
    <Icon name={icons.cylinder}/>"Preview one more tank"
  </button>
}

pub view PreviewBanner(kind: PreviewKind) {
  live new_tank = extra_tank.added_tank(desk.saved_plan, shown.resting_plan)
  live frees_all = kind == :first_free

  // Freeing every stage takes one sentence, so only the changes on top of that are listed.
  live base = if @frees_all { all_first_free(desk.saved_plan) } else { desk.saved_plan }
  live changes = words.changes(@base, shown.resting_plan, shown.resting_outcome)
  live spare = extra_tank.spare(desk.saved_plan, shown.resting_plan)

  task guard_preview {
    await router.ask_before_leaving("Leave without keeping this preview?")
  }

  <section id="preview" tabindex="-1" aria-label="Preview">
    <div>
      <h2>{kind.title}</h2>
      if @new_tank is some(tank) {
        <p>"{shown.resting_plan.vessel(tank).name} can do every tank stage."</p>
      }
      <p class="changes">
        if @frees_all {
          which = if shown.resting_plan.has_pins() { "Every other stage" } else { "Every stage" }
          {(@changes + ["{which} of every batch is first free."]).join(" ")}
        } else if not @changes.is_empty() {
          {@changes.join(" ")}
        } else if @new_tank is not none {
          "No stage uses the new tank. A pinned stage is only sent there if that helps."
        } else {
          "Nothing is changed."
        }
        if @spare is some(tank) {
          <strong>" {shown.plan.vessel(tank).name} would do as well as a new tank."</strong>
        }
      </p>
      <small>"Drag stages to try more. Nothing is saved until you keep it."</small>
    </div>
    <footer>
      <Harms/>
      <div class="row">
        <button on.click={desk.discard_preview()}>"Discard"</button>
        <button class="primary" aria-describedby="harms" on.click={desk.keep_preview()}>
          {kind.keep}
        </button>
      </div>
    </footer>
  </section>
}

// This waits for a drag's drop, or its height would move the chart under the pointer.
view Harms() {
  live found = harms(desk.saved_plan, shown.resting_plan)

  <div id="harms" aria-live="polite">
    if @found.is_empty() {
      <h3>"No batch is harmed."</h3>
    } else {
      <h3 class="alarm">"Keeping this harms {@found.size.with_noun("batch", "batches")}."</h3>
      <ul tabindex="0" aria-label="Harmed batches">
        for harm in @found key harm.batch { <li>{words.harm_story(shown.resting_plan, harm)}</li> }
      </ul>
    }
  </div>
}
