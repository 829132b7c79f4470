// What's drawn on the lanes: stays, transfers and the queue.
import ../keys
import ../report/words
import ../rules/clock
import ../rules/recipe { Recipe }
import ../rules/timeline { Stay }
import ../rules/units { BatchId }
import ../selection
import ../shown
import ./gesture
import ./layout { Layout, Queued, segments, thin_height }

// A drag is about what happens to the other batches, so they don't fade during one.
fn is_faded(batch: BatchId) -> Bool {
  selection.batch is not none and selection.batch != batch and not gesture.is_dragging
}

pub view Bars(lanes: Layout) {
  for stay in shown.outcome.stays key (stay.batch, stay.stage) {
    made = shown.plan.recipe_of(stay.batch)
    <Transfer stay={stay} made={made} lanes={lanes}/>
    <StayBar stay={stay} made={made} lanes={lanes}/>
  }
  <div class="queue" style.top="{lanes.queue_top()}px" style.height="{lanes.queue_height()}px">
    <div style.height="{lanes.full_queue_height()}px">
      for queued in lanes.queue {
        <QueueBar queued={queued} made={shown.plan.recipe_of(queued.batch)} lanes={lanes}/>
      }
    </div>
  </div>
}

view StayBar(stay: Stay, made: Recipe, lanes: Layout) {
  live holdup = shown.outcome.holdup(stay.batch, stay.stage)
  live parts = segments(stay, @holdup?.expiry, lanes.horizon)

  stage = made.stages.get(stay.stage) else return
  story = words.stage_story(shown.plan, shown.outcome, stay.batch, stay.stage)
  minutes = @parts.sum(part => part.span.minutes())
  is_first_free = shown.plan.is_first_free(stay.batch, stay.stage)
  title = if is_first_free { "{made.name}, first free" } else { "{made.name}" }

  <button
    class="bar plain"
    class.first-free={is_first_free}
    class.faded={is_faded(stay.batch)}
    data-tip={if not gesture.is_dragging { "{title}. {story}" } else { none }}
    id="bar-{stay.batch}-{stay.stage}"
    aria-label="B{stay.batch} {stage.name}"
    style.--paint={made.paint.color}
    style.--ink={made.paint.ink}
    style.--hatch={made.paint.hatch_color()}
    style.--work-from="{F64(stay.entry.minutes()) * 100.0 / F64(minutes)}%"
    style.--work-to="{F64(stay.ready - stay.entry.from) * 100.0 / F64(minutes)}%"
    style.top="{lanes.vessel_top(stay.step.vessel)}px"
    style.left="{lanes.percent(stay.entry.from)}%"
    style.width="{lanes.percent(minutes)}%"
    on.pointerdown={gesture.press_stage(stay.batch, stay.stage, stay.step.vessel, event)}
    on.click={selection.choose(stay.batch)}
    on.keydown={keys.press_on_stage(stay.batch, stay.stage, event)}
  >
    for part in @parts {
      <span class="{part.phase.name}" style.flex-grow={part.span.minutes()}>
        if part.phase == :working { <b>"B{stay.batch}"</b> <small>{stage.name}</small> }
      </span>
    }
    if @holdup is not none {
      <div class="over-work"><b class="name-tag">"B{stay.batch}"</b></div>
    }
    if stay.exit is none and shown.outcome.stalls.get(stay.batch) is some(stall) {
      <em class="stalled">"B{stay.batch} waits for {words.batch_choice(stall.holders)}"</em>
    }
  </button>
}

// A band runs from the higher vessel down to the pump, since the transfer has all three at once.
view Transfer(stay: Stay, made: Recipe, lanes: Layout) {
  exit = stay.exit else return
  pump = exit.pump else return
  destination = shown.outcome.vessel(stay.batch, stay.stage + 1) else stay.step.vessel
  top = min(lanes.vessel_top(stay.step.vessel), lanes.vessel_top(destination))

  <div
    class="transfer"
    class.faded={is_faded(stay.batch)}
    id="transfer-{stay.batch}-{stay.stage}"
    style.--paint={made.paint.color}
    style.top="{top}px"
    style.height="{lanes.pump_top(pump) + thin_height - top}px"
    style.left="{lanes.percent(exit.span.from)}%"
    style.width="{lanes.percent(exit.span.minutes())}%"
  ></div>
}

view QueueBar(queued: Queued, made: Recipe, lanes: Layout) {
  <button
    class="queued plain"
    class.first-free={shown.plan.is_first_free(queued.batch, 0)}
    class.faded={is_faded(queued.batch)}
    id="queued-{queued.batch}"
    style.--paint={made.paint.color}
    style.top="{queued.row * thin_height}px"
    style.left="{lanes.percent(queued.span.from)}%"
    style.width="{lanes.percent(queued.span.minutes())}%"
    on.pointerdown={gesture.press_stage(queued.batch, 0, none, event)}
    on.click={selection.choose(queued.batch)}
    on.keydown={keys.press_on_stage(queued.batch, 0, event)}
  >
    <b>"B{queued.batch} "</b>
    <span>
      if queued.never_starts {
        "never starts"
      } else {
        "{clock.length(queued.span.minutes())} late"
      }
    </span>
  </button>
}
