// A circular wait, drawn where it closes as arrows from each vessel to those that it wants.
import ../rules/outcome { Circle }
import ../shown
import ./layout { Layout, vessel_height }

pub view Loop(circle: Circle, lanes: Layout) {
  <svg
    class="loop"
    width="80"
    height={lanes.height()}
    style.left="{lanes.percent(circle.closes_at)}%"
    aria-hidden="true"
  >
    for batch in circle.batches {
      stall = shown.outcome.stalls.get(batch) else continue
      here = shown.outcome.vessel(batch, stall.stage - 1) else continue
      for wanted in stall.vessels {
        <Arrow
          from={lanes.vessel_top(here) + vessel_height / 2}
          to={lanes.vessel_top(wanted) + vessel_height / 2}
        />
      }
    }
  </svg>
}

// Arrows go down on the right and up on the left.
view Arrow(from: Int, to: Int) {
  side = if from < to { 1 } else { -1 }
  (tip, neck, bend) = (40 + 7 * side, 40 + 16 * side, 40 + 42 * side)

  <path d="M 40 {from} C {bend} {from} {bend} {to} {neck} {to}"/>
  <polygon points="{neck},{to - 6} {neck},{to + 6} {tip},{to}"/>
  <circle cx="40" cy={from} r="6"/>
}
