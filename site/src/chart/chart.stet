// The chart's frame: the lanes, their names and the time axis.
import browser
import icons { Icon }
import ../desk
import ../floor/playhead
import ../labels
import ../rules/clock
import ../rules/units { VesselId }
import ../selection
import ../shown
import ../symbols { KindIcon }
import ./bars { Bars }
import ./gesture
import ./layout { thin_height, vessel_height }
import ./loops { Loop }

const max_zoom = 16

var zoom = 1

live lanes = gesture.lanes
live ticks = @lanes.ticks(16 * @zoom)

fn is_on_trial(vessel: VesselId) -> Bool { not desk.saved_plan.vessels.has(vessel) }

pub view Chart() {
  <div class="chart" id="chart" style.min-height="{gesture.least_chart_height}px">
    <LaneNames/>
    <div class="scroller" on.mount={await gesture.scroll_during_drags(element)}>
      <div class="canvas" style.--zoom={@zoom}>
        <Axis/>
        <div id="tracks" style.height="{@lanes.height()}px">
          <Grid/>
          <Bars lanes={@lanes}/>
          for circle in shown.outcome.circles key circle.batches[0] {
            <Loop circle={circle} lanes={@lanes}/>
          }
          <div class="playhead" style.left="{@lanes.percent(playhead.minute)}%"></div>
        </div>
      </div>
    </div>
  </div>
  <footer>
    <Legend/>
    <button
      class="ghost small"
      disabled={desk.is_previewing or shown.plan.batches.is_empty()}
      on.click={desk.change(plan => plan.clear_batches())}
    >
      "Remove all batches"
    </button>
    <ZoomButtons/>
  </footer>
}

view LaneNames() {
  live names = labels.fitted(:chart)

  <ul class="lane-names" aria-label="Lanes">
    for id in @lanes.vessels {
      vessel = shown.plan.vessels.get(id) else continue
      label = @names.label(id)
      <li
        class="vessel-name"
        class.trial={is_on_trial(id)}
        class.out={not vessel.in_service}
        style.height="{vessel_height}px"
      >
        <KindIcon kind={vessel.kind}/>
        <div>
          <span
            data-tip={label.tip}
            tabindex={label.tip.map(_ => 0)}
            on.pointerup={labels.show_if_tapped(label.tip, event)}
          >
            for index, line in label.lines key index {
              if index > 0 { <br/> }
              {line}
            }
          </span>
          if not vessel.in_service { <small>"out of service"</small> }
        </div>
      </li>
    }
    for pump in 1..=@lanes.pumps {
      <li style.height="{thin_height}px">
        <Icon name={icons.circle_gauge}/><span>"Pump {pump}"</span>
      </li>
    }
    <li style.height="{thin_height}px"><Icon name={icons.hourglass}/><span>"Not started"</span></li>
    if @lanes.queue_height() < @lanes.full_queue_height() {
      <li class="never">"{@lanes.queue.count(it => it.never_starts)} never start"</li>
    }
  </ul>
}

view Axis() {
  var is_scrubbing = false

  fn scrub(pointer: PointerEvent) {
    minute = pointer.x / pointer.width * F64(@lanes.horizon)
    playhead.move_to(minute.round().to_int_clamped(0, @lanes.horizon))
  }

  <div
    class="axis"
    aria-hidden="true"
    on.pointerdown={
      @is_scrubbing = event.button == 0
      scrub(event)
    }
    on.pointermove={if @is_scrubbing { scrub(event) }}
    on.pointerup={@is_scrubbing = false}
    on.pointercancel={@is_scrubbing = false}
  >
    for minute in @ticks {
      <span style.left="{@lanes.percent(minute)}%">
        if clock.day(minute) > 1 { <small>"day {clock.day(minute)}"</small> }
        {clock.time_of_day(minute)}
      </span>
    }
  </div>
}

view Grid() {
  for id in @lanes.vessels {
    <div
      class="lane"
      role="presentation"
      on.click={selection.clear()}
      class.trial={is_on_trial(id)}
      class.out={shown.plan.is_out_of_service(id)}
      class.tank={shown.plan.vessels.get(id)?.kind == :tank}
      style.height="{vessel_height}px"
    ></div>
  }
  for _pump in 0..@lanes.pumps { <div class="lane" style.height="{thin_height}px"></div> }
  for minute in @ticks {
    <div class="hour" style.left="{@lanes.percent(minute)}%"></div>
  }
}

view Legend() {
  <ul class="legend" aria-label="Key">
    <li><i class="working"></i>"Working"</li>
    <li><i class="filling"></i><i class="emptying"></i>"Pumping in, out"</li>
    <li><i class="blocked"></i>"Blocked"</li>
    <li><i class="overdue"></i>"Held too long"</li>
    <li><i class="working first-free"></i>"First free (the rest are pinned)"</li>
  </ul>
}

view ZoomButtons() {
  <div class="zoom">
    <button
      class="ghost icon small"
      aria-label="Zoom out"
      disabled={@zoom == 1}
      on.click={@zoom /= 2}
    >
      <Icon name={icons.zoom_out}/>
    </button>
    <button
      class="ghost icon small"
      aria-label="Zoom in"
      disabled={@zoom == max_zoom}
      on.click={@zoom *= 2}
    >
      <Icon name={icons.zoom_in}/>
    </button>
  </div>
}
