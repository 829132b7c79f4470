// A drawing of the plant at the playhead's minute. The vessels stand in a row, with waits as arrows
// above them and a pipe for each pump below.
import icons { Icon }
import ../chart/layout { drawing_order }
import ../labels
import ../rules/clock
import ../rules/units { VesselId }
import ../shown
import ./playhead
import ./scene { Flow }
import ./vessels { Cans, Rows, VesselDrawing, line_height }

const column_width = 104
const lid_y = 76
const outlet_y = 172

live order = drawing_order(shown.plan)

// The filling line has the column after the last vessel.
fn center(vessel: VesselId?) -> Int {
  (@order.find_where(id => id == vessel) else @order.size) * column_width + column_width / 2
}

fn pipe_y(pump: Int) -> Int { outlet_y + 16 + pump * 10 }

pub view Floor() {
  <section class="sheet panel" aria-label="On the floor">
    <header>
      <h2>"On the floor at {clock.moment(playhead.minute)}"</h2>
      <input
        type="range"
        aria-label="Time"
        aria-valuetext={clock.moment(playhead.minute)}
        min="0"
        max={playhead.end}
        value={playhead.minute}
        on.input={playhead.move_to(value)}
      />
      <button class="small" on.click={playhead.play_or_pause()}>
        if playhead.is_playing {
          <Icon name={icons.pause}/>"Pause"
        } else {
          <Icon name={icons.play}/>"Play"
        }
      </button>
    </header>
    <div class="drawing"><Drawing/></div>
  </section>
}

view Drawing() {
  live names = labels.fitted(:floor(column_width - 6))

  width = (@order.size + 1) * column_width
  name_y = pipe_y(shown.plan.pumps) + 12
  rows = Rows { name_y, caption_y: name_y + @names.tallest * line_height + 4 }

  <svg
    id="floor"
    viewBox="0 0 {width} {rows.caption_y + 6}"
    style.min-width="{width - 3 * column_width}px"
    role="img"
    aria-label="The vessels and their contents"
  >
    <defs>
      <pattern
        id="hatch"
        width="8"
        height="8"
        patternUnits="userSpaceOnUse"
        patternTransform="rotate(45)"
      >
        <rect width="4" height="8"/>
      </pattern>
    </defs>
    <Pipes/>
    for flow in scene.flows(shown.outcome, playhead.minute) { <Stream flow={flow}/> }
    for id in @order {
      contents = scene.contents(shown.plan, shown.outcome, id, playhead.minute)
      <VesselDrawing
        vessel={shown.plan.vessel(id)}
        label={@names.label(id)}
        contents={contents}
        x={center(id)}
        rows={rows}
      />
      mix = contents else continue
      for next in mix.awaits {
        <WaitArrow
          from={id}
          to={next}
          is_circular={shown.outcome.circles.any(
            it => it.batches.has(mix.batch) and it.closes_at <= playhead.minute
          )}
        />
      }
    }
    <Cans x={center(none)} rows={rows} canned={scene.canned(shown.outcome, playhead.minute)}/>
  </svg>
}

view Pipes() {
  lowest = pipe_y(shown.plan.pumps - 1)

  <g class="pipes">
    for id in @order { <path d="M {center(id)} {outlet_y} V {lowest}"/> }
    for pump in 0..shown.plan.pumps {
      <path d="M {column_width / 2} {pipe_y(pump)} H {center(none)} V {outlet_y}"/>
    }
  </g>
}

view Stream(flow: Flow) {
  <path
    class="stream"
    class.running={playhead.is_playing}
    stroke={shown.plan.recipe_of(flow.batch).paint.color}
    d="M {center(flow.from)} {outlet_y} V {pipe_y(flow.pump)} H {center(flow.to)} V {outlet_y}"
  />
}

// An arrow that points back goes over one that points on, so a circle of waits looks like a
// loop.
view WaitArrow(from: VesselId, to: VesselId, is_circular: Bool) {
  (start, end) = (center(from) + 22, center(to) - 22)
  top = if center(from) < center(to) { 24 } else { -14 }

  <g class="wait" class.circular={is_circular}>
    <title>"{shown.plan.vessel(from).name} waits for {shown.plan.vessel(to).name}"</title>
    <path d="M {start} {lid_y} C {start} {top} {end} {top} {end} {lid_y - 8}"/>
    <polygon points="{end - 5},{lid_y - 8} {end + 5},{lid_y - 8} {end},{lid_y + 3}"/>
  </g>
}
