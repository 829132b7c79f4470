// The circular waits and the mixes that are held too long.
import icons { Icon }
import ../preview { FixButton }
import ../rules/clock
import ../rules/holdups { Holdup }
import ../rules/outcome { Circle }
import ../shown
import ./tag { BatchTag }
import ./words

pub view Problems() {
  live overdue = shown.outcome.holdups.filter(holdup => holdup.expiry is not none)

  <section class="sheet panel" aria-label="What goes wrong">
    <h2>"What goes wrong"</h2>
    for circle in shown.outcome.circles key circle.batches[0] { <CircularWait circle={circle}/> }
    for holdup in @overdue key (holdup.batch, holdup.stage) { <HeldTooLong holdup={holdup}/> }
    if shown.plan.batches.is_empty() {
      <p class="calm muted">"There are no batches yet."</p>
    } else if shown.outcome.circles.is_empty() and @overdue.is_empty() {
      <p class="calm">
        <Icon name={icons.circle_check}/>"Every batch gets through, and no mix is held too long."
      </p>
    }
  </section>
}

view CircularWait(circle: Circle) {
  <article class="circle">
    <header>
      <Icon name={icons.refresh_cw}/>
      <h3>
        "Circular wait from {clock.moment(circle.closes_at)}: {words.batch_list(circle.batches)}"
      </h3>
      <FixButton problem={:circle(circle.batches)} subject={words.batch_list(circle.batches)}/>
    </header>
    <ul>
      for batch in circle.batches {
        stall = shown.outcome.stalls.get(batch) else continue
        here = shown.outcome.vessel(batch, stall.stage - 1) else continue
        <li>
          <BatchTag batch={batch}/>
          " is in {shown.plan.vessel(here).name} and needs "
          for index, wanted in stall.vessels key wanted {
            if index > 0 { ", or " }
            "{shown.plan.vessel(wanted).name}, which holds "
            <BatchTag batch={stall.holders[index]}/>
          }
        </li>
      }
    </ul>
    <p>
      if circle.batches.size == 2 {
        "Two full vessels can’t trade contents."
      } else {
        "None can move until another does."
      }
      if not circle.behind.is_empty() { " Stuck behind them: {words.batch_list(circle.behind)}." }
    </p>
  </article>
}

view HeldTooLong(holdup: Holdup) {
  made = shown.plan.recipe_of(holdup.batch)
  stage = made.stages[holdup.stage]

  <article class="held">
    <header>
      <Icon name={icons.timer}/>
      <h3>
        <BatchTag batch={holdup.batch}/>
        " {made.name} is held too long after {stage.name}"
      </h3>
      <FixButton problem={:held_too_long(holdup)} subject="B{holdup.batch}’s {stage.name}"/>
    </header>
    <p>{words.overstay(shown.plan, holdup) else ""}</p>
  </article>
}
