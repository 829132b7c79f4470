// The things that stand on the floor. Each is drawn around x = 0, and then moved to its column.
import ../labels
import ../rules/plan { Vessel }
import ../rules/recipe { Kind }
import ../rules/units { BatchId }
import ../shortening { Label }
import ../shown
import ./playhead
import ./scene { Contents }

const most_cans_drawn = 12
pub const line_height = 16

// The baselines of the names' first lines, and of the captions under the longest name.
pub data Rows { name_y: Int, caption_y: Int }

table outline(kind: Kind) -> Literal {
  :mixer => "M -36 88 H 36 V 150 L 6 172 H -6 L -36 150 Z"
  :tank  => "M -36 98 C -36 78 36 78 36 98 V 157 C 36 177 -36 177 -36 157 Z"
}

pub view VesselDrawing(vessel: Vessel, label: Label, contents: Contents?, x: Int, rows: Rows) {
  idle = if vessel.in_service { "empty" } else { "out of service" }

  <g
    class="vessel"
    class.out={not vessel.in_service}
    class.spoiling={contents?.phase == :overdue}
    transform="translate({x} 0)"
  >
    <path class="inside" d={outline(vessel.kind)}/>
    if contents is some(mix) { <Mix mix={mix} kind={vessel.kind}/> }
    if vessel.kind == :mixer {
      <Agitator is_turning={contents?.phase == :working and playhead.is_playing}/>
    }
    <path class="wall" d={outline(vessel.kind)}/>
    if contents is some(mix) {
      <rect class="plate" x="-18" y="110" width="36" height="21" rx="5"/>
      <text class="batch" y="125">"B{mix.batch}"</text>
    }
    <text
      class="name"
      data-tip={label.tip}
      tabindex={label.tip.map(_ => 0)}
      on.pointerup={labels.show_if_tapped(label.tip, event)}
    >
      for index, line in label.lines key index {
        <tspan x="0" y={rows.name_y + index * line_height}>{line}</tspan>
      }
    </text>
    <text class="caption" y={rows.caption_y}>{cut_caption(contents?.caption else idle)}</text>
  </g>
}

// SVG text doesn't wrap, so a long caption would run into the next column.
fn cut_caption(text: Str) -> Text {
  if text.char_count() <= 14 { return text }

  var start = ""
  for letter in text.chars {
    if start.char_count() < 13 { start.push_char(letter) }
  }

  "{start}…"
}

view Mix(mix: Contents, kind: Kind) {
  paint = shown.plan.recipe_of(mix.batch).paint
  is_hatched = mix.phase is :blocked | :overdue

  // Even a full vessel has some room at the top.
  <g class="mix" style.--room="{100 - mix.level * 85 / 100}%">
    <path d={outline(kind)} fill={if is_hatched { paint.hatch_color() } else { paint.color }}/>
    if is_hatched { <path d={outline(kind)} fill="url(#hatch)"/> }
  </g>
}

view Agitator(is_turning: Bool) {
  <g class="agitator">
    <rect x="-9" y="72" width="18" height="16" rx="3"/>
    <rect x="-1.5" y="88" width="3" height="60"/>
    <path class.turning={is_turning} d="M -19 142 L 19 154 V 142 L -19 154 Z"/>
  </g>
}

pub view Cans(canned: List<BatchId>, x: Int, rows: Rows) {
  <g transform="translate({x} 0)">
    <rect class="agitator" x="-40" y="168" width="80" height="5" rx="2"/>
    for place, batch in canned[max(0, canned.size - most_cans_drawn)..] key batch {
      <g transform="translate({place % 3 * 25 - 36} {144 - place / 3 * 24})">
        <rect class="can" width="22" height="23" rx="2"/>
        <rect y="5" width="22" height="14" fill={shown.plan.recipe_of(batch).paint.color}/>
      </g>
    }
    <text class="name" y={rows.name_y}>"Canned"</text>
    <text class="caption" y={rows.caption_y}>"{canned.size} of {shown.plan.batches.size}"</text>
  </g>
}
