// Dragging a recipe onto the chart, or a stage across it.
import browser
import page
import extra/sortable/dragging
import widgets/toasts
import ../desk
import ../rules/clock
import ../rules/units { BatchId, Minute, RecipeId, VesselId }
import ../shown
import ./aim { Aim, Grip, Spot, aim }
import ./layout { Layout, horizon_for }

// No hand moves quite straight, so this many pixels don't count as going sideways.
const tremble = 2.0

// The axis ignores a drag, or it would slide about under the pointer.
live horizon = horizon_for(shown.resting_plan, shown.resting_outcome)
pub live lanes = Layout(shown.plan, shown.outcome, @horizon)

var grip: Grip? = none
var aimed: Aim = :outside

// The x and the minute where a stage was pressed. Until it's moved sideways, it stays at that
// minute whatever happens to the axis.
var upright: (F64, Minute)? = none

// Nothing gets shorter during a drag. A shorter chart could leave the pointer outside it, and a
// shorter page would scroll, and bring another lane under the pointer.
pub var least_chart_height = 0.0
pub var least_page_height = 0.0

live drag = dragging.drag<Grip>(
  on.lift: lift(value),
  on.follow: follow(),
  on.drop: drop(),
  on.cancel: let_go(),
)

pub live is_dragging = @grip is not none

pub fn press_recipe(recipe: RecipeId, pointer: PointerEvent) {
  if @drag.begin(:recipe(recipe), pointer.handle) { @upright = none }
}

// `lane` is none for a bar in the queue.
pub fn press_stage(batch: BatchId, stage: Int, lane: VesselId?, pointer: PointerEvent) {
  grabbed_at = Spot { minute: minute_at(pointer.client_x) else return, vessel: lane }
  if @drag.begin(:stage(batch, stage, grabbed_at), pointer.handle) {
    @upright = (pointer.client_x, grabbed_at.minute)
  }
}

fn minute_at(client_x: F64) -> Minute? {
  tracks = try page.rect("#tracks")
  ((client_x - tracks.x) / tracks.width * F64(@horizon)).round().to_int()
}

// The lanes' names count as part of the chart, which makes its first minute easy to hit.
fn spot_under_pointer() -> Spot? {
  chart = try page.rect("#chart")
  tracks = try page.rect("#tracks")
  (x, y) = (@drag.pointer.x, @drag.pointer.y)
  if not (chart.x <= x <= chart.x + chart.width and tracks.y <= y <= chart.y + chart.height) {
    return none
  }

  minute = @upright?.1 else try minute_at(x)
  Spot { minute, vessel: @lanes.vessel_at(try (y - tracks.y).floor().to_int()) }
}

fn height_of(selector: Str) -> F64 {
  page.rect(selector)?.height else panic("that part of the page is missing")
}

fn lift(carried: Grip) {
  shown.begin_drag()
  @grip = carried
  follow()
}

fn follow() {
  carried = @grip else return
  if @upright is some((x, _)) and (@drag.pointer.x - x).abs() > tremble { @upright = none }
  @least_chart_height = height_of("#chart")
  @least_page_height = height_of(".app")
  @aimed = if spot_under_pointer() is some(spot) {
    aim(desk.latest_plan, carried, spot)
  } else {
    :outside
  }

  shown.follow_drag(if @aimed is :lands(placed) { placed.plan } else { none })
}

fn drop() {
  follow()
  match copy @aimed {
    :lands(placed) => desk.commit(placed.plan)
    :refused(reason) => toasts.show(reason)
    :outside => {}
  }

  let_go()
}

pub fn cancel() {
  @drag.stop()
  let_go()
}

fn let_go() {
  @grip = none
  @aimed = :outside
  @least_chart_height = 0.0
  @least_page_height = 0.0
  shown.end_drag()
}

// A chart that doesn't fit scrolls while something is dragged near an edge.
pub fn scroll_during_drags(scroller: HTMLElement) {
  loop {
    await until @is_dragging
    var last_frame = await Window.next_frame()
    while @is_dragging {
      now = await Window.next_frame()
      before = page.rect("#tracks")
      left = scroller.scroll_left
      @drag.scroll_near_edges(scroller, now - last_frame)
      if @upright is not none { scroller.scroll_left = left }
      if page.rect("#tracks") != before { follow() }
      last_frame = now
    }
  }
}

// Says beside the pointer what letting go would do.
pub view DragNote() {
  if not @is_dragging { return }

  <div
    class="drag-note"
    class.refused={@aimed is :refused(_)}
    style.--x="{@drag.pointer.x}px"
    style.top="{@drag.pointer.y}px"
  >
    match @aimed {
      :lands(placed) => "B{placed.batch} due at {clock.moment(placed.plan.batch(placed.batch).due)}"
      :refused(reason) => "{reason}"
      :outside => "Drop it on a vessel’s lane."
    }
  </div>
}
