// The selected batch's route and times. Everything that a drag does can be done here too.
import icons { Icon }
import ./desk
import ./report/tag { BatchTag }
import ./report/words
import ./rules/clock
import ./rules/recipe { Stage }
import ./rules/units { BatchId, minutes_a_day, minutes_a_week }
import ./selection
import ./shown

pub view Inspector(batch: BatchId) {
  due = shown.plan.batches.get(batch)?.due else return
  made = shown.plan.recipe_of(batch)

  <section class="inspector" aria-label="Selected batch" style.--paint={made.paint.color}>
    <header>
      <h2><BatchTag batch={batch}/>" {made.name}"</h2>
      <DueFields due={due} on.change={desk.change(plan => plan.set_due(batch, value))}/>
      <button
        class="ghost small remove"
        disabled={desk.is_previewing}
        on.click={selection.remove()}
      >
        <Icon name={icons.trash_2}/>"Remove batch"
      </button>
      <button class="ghost icon small" aria-label="Close batch" on.click={selection.clear()}>
        <Icon name={icons.x}/>
      </button>
    </header>
    <ol>
      for index, stage in made.stages key index {
        <Stop batch={batch} index={index} stage={stage}/>
      }
    </ol>
  </section>
}

// A time that's half typed can be before the first shift, so it only counts once the field is left.
view DueFields(due: Int, on.change: Int) {
  var typed = ""

  task follow_due {
    restart on due
    @typed = clock.time_of_day(due)
  }

  fn enter() {
    entered = min(clock.read(clock.day(due), @typed) else due, minutes_a_week)
    @typed = clock.time_of_day(entered)
    if entered != due { on.change(entered) }
  }

  <label class="due">
    "Due"
    <input id="due" type="time" value={edit @typed} on.blur={enter()} on.keydown.enter={enter()}/>
  </label>
  <select
    aria-label="Due day"
    value={clock.day(due)}
    on.change={on.change(due + (value - clock.day(due)) * minutes_a_day)}
  >
    for day in 1..=8 { <option value={day}>"Day {day}"</option> }
  </select>
}

view Stop(batch: BatchId, index: Int, stage: Stage) {
  vessel = shown.plan.batches.get(batch)?.route.get(index) else return

  <li>
    <div class="stop">
      <h3>{stage.name}</h3>
      <select
        aria-label="Vessel for {stage.name}"
        value={vessel}
        on.change={desk.change(plan => plan.set_vessel(batch, index, value))}
      >
        <option value="">"First free"</option>
        for id in shown.plan.vessels_for(stage) {
          <option value={id}>{shown.plan.vessel(id).name}</option>
        }
      </select>
    </div>
    <p>{words.stage_story(shown.plan, shown.outcome, batch, index)}</p>
  </li>
}
