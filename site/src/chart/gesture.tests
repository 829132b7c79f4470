import json
import test_tabs { BrowserTab, css, wait }
import ../fixtures/builders {
  free, plant, route_of, vessel_id, with_batches, with_stage_in, with_vessel_out,
}
import ../fixtures/plans {
  black_on_disperser_b, mill_works, queue_for_the_tank, reds_sharing_tanks, second_pink_at,
  top_mixer_idle,
}
import ../fixtures/recipes { blue, pink, yellow }
import ../pages { drawn_over, figures, lane_of, open_with, pixels_a_minute, saved_plan }
import ../rules/examples { Example }
import ../rules/plan { Plan }

with test_tabs

// How far down the middle of each lane is.
const at_mixer_1 = 27.0
const at_mixer_2 = 81.0
const at_tank_1 = 135.0
const at_queue = 204.0
const at_second_in_queue = 232.0

fn point(tab: BrowserTab, minute: F64, y: F64) {
  tab.point_at(css("#tracks"), minute * pixels_a_minute(tab), y)
}

fn carry_first_recipe(tab: BrowserTab, minute: F64, y: F64) {
  tab.hover(css("#recipe-1 h3"))
  tab.pointer_down()
  point(tab, minute, y)
}

test "a recipe shows its holdups while it's dragged, and is only saved when it's dropped" {
  tab = open_with(with_batches(plant(mixers: 2), [(pink, "06:00", ["Mixer 1", "Tank 1"])]))
  carry_first_recipe(tab, 21.0, at_mixer_2)
  expect tab.is_visible("B2 due at 06:20")
  expect drawn_over(tab, "#bar-2-0 .overdue") == (70, 110)
  expect saved_plan(tab).batches.size == 1

  tab.pointer_up()
  expect saved_plan(tab) == second_pink_at("06:20")
}

test "a drop on the wrong kind of vessel says why it's refused" {
  tab = open_with(plant(mixers: 2, recipes: [pink]))
  carry_first_recipe(tab, 60.0, each(at_tank_1, at_queue))
  tab.pointer_up()
  expect tab.is_visible("Mix needs a mixer: Mixer 1 or Mixer 2.") and tab.count(css(".bar")) == 0
}

test "a stage is dragged to another time and vessel in one step" {
  tab = open_with(queue_for_the_tank())
  point(tab, 130.0, at_mixer_2)
  tab.pointer_down()
  point(tab, 180.0, at_mixer_2)
  point(tab, 230.0, at_mixer_1)
  tab.pointer_up()
  expect drawn_over(tab, "#bar-3-0 .working") == (160, 190)
    and lane_of(tab, "#bar-3-0") == "Mixer 1"

  tab.click("Undo")
  expect saved_plan(tab) == queue_for_the_tank() and tab.is_disabled("Undo")
}

test "a batch can be dragged by its place in the queue, which goes as it moves" {
  tab = open_with(queue_for_the_tank())
  point(tab, 70.0, at_queue)
  tab.pointer_down()
  point(tab, 160.0, at_queue)
  point(tab, 190.0, at_queue)
  tab.pointer_up()
  expect saved_plan(tab).batch(3).due == 180
}

test "Escape, or a drop off the chart or on a tank, leaves a mixer's stage where it was" {
  tab = open_with(queue_for_the_tank())
  for last_y in [at_mixer_1, 500.0, at_tank_1] {
    point(tab, 10.0, at_mixer_1)
    tab.pointer_down()
    point(tab, 250.0, at_mixer_1)
    expect drawn_over(tab, "#bar-1-0 .working") == (240, 270)
    if last_y == at_mixer_1 { tab.press("escape") } else { point(tab, 250.0, last_y) }
    tab.pointer_up()
    expect drawn_over(tab, "#bar-1-0 .working") == (0, 30) and tab.is_disabled("Undo")
  }
}

test "a finger drags a stage after resting on it" {
  tab = open_with(queue_for_the_tank())
  scale = pixels_a_minute(tab)
  tab.finger_down(css("#tracks"), 10.0 * scale, at_mixer_1)
  wait(1s)
  tab.finger_move(css("#tracks"), 250.0 * scale, at_mixer_1)
  tab.finger_up()
  expect saved_plan(tab).batch(1).due == 240
}

test "a zoomed chart scrolls under a drag, and the drop is where the note said" {
  tab = open_with(plant(mixers: 2, recipes: [pink]))
  tab.click("Zoom in")
  carry_first_recipe(tab, 178.0, at_mixer_1)
  wait(4s)
  expect tab.is_visible("B1 due at 12:00")
  tab.pointer_up()
  expect saved_plan(tab).batch(1).due == 360
}

test "a batch that another tab removes during a drag stays removed" {
  tab = open_with(queue_for_the_tank())
  point(tab, 10.0, at_mixer_1)
  tab.pointer_down()
  point(tab, 250.0, at_mixer_1)
  tab.store(:local, "plan", json.encode(plant(mixers: 2, recipes: [pink, blue, yellow])))
  tab.pointer_up()
  expect saved_plan(tab).batches.is_empty() and tab.count(css(".bar")) == 0
}

// B2 and B3 have a row of the queue each.
fn three_for_one_mixer() -> Plan {
  route: List<Text> = ["Mixer 1", "Mixer 1"]
  with_batches(plant(mixers: 2), [
    (yellow, "06:00", route),
    (yellow, "06:00", route),
    (yellow, "06:00", route),
  ])
}

test "a batch can be dragged out of the queue's last row" {
  tab = open_with(three_for_one_mixer())
  point(tab, 20.0, at_second_in_queue)
  tab.pointer_down()
  point(tab, 60.0, at_second_in_queue)
  point(tab, 200.0, at_second_in_queue)
  expect tab.is_visible("B3 due at 09:00")
  tab.pointer_up()
  expect saved_plan(tab).batch(3).due == 180
}

test "a scrolled page stays still when a drag ends a circle" {
  tab = open_with(Example.busy_day.plan())
  tab.scroll_by(css("html"), 0, 250)
  top = tab.bounding_box(css("#tracks")).y
  point(tab, 390.0, 189.0)
  tab.pointer_down()
  point(tab, 520.0, 189.0)
  expect tab.count(css(".circle")) == 0 and tab.bounding_box(css("#tracks")).y == top
}

test "the chart never moves or shrinks during a drag, and the drop is what it showed" {
  set_time_limit(120s)
  (plan, grabbed_at, y) = each(
    (three_for_one_mixer(), 20.0, at_second_in_queue),
    (queue_for_the_tank(), 10.0, at_mixer_2),
    (Example.circle.plan(), 10.0, at_mixer_1),
  )
  tab = open_with(plan)
  tab.scroll_by(css("html"), 0, 250)
  var before = tab.bounding_box(css("#chart"))
  point(tab, grabbed_at, y)
  tab.pointer_down()
  for minute in [50.0, 340.0, 90.0, 160.0, 300.0] {
    point(tab, minute, y)
    now = tab.bounding_box(css("#chart"))
    expect (now.x, now.y, now.width) == (before.x, before.y, before.width)
    expect now.height >= before.height
    before = now
  }

  shown = tab.texts(css(".figures strong, .queued"))
  tab.pointer_up()
  expect tab.texts(css(".figures strong, .queued")) == shown and saved_plan(tab) != plan
}

test "a first-free stage that's dropped in its own lane stays first free, wherever it then runs" {
  tab = open_with(reds_sharing_tanks(2))
  point(tab, 10.0, at_mixer_2)
  tab.pointer_down()
  point(tab, 100.0, at_mixer_1)
  point(tab, 200.0, at_mixer_2)
  expect lane_of(tab, "#bar-2-0") == "Mixer 1"
  point(tab, 210.0, at_mixer_2)
  tab.pointer_up()
  expect route_of(saved_plan(tab), 2) == [free, free] and saved_plan(tab).batch(2).due == 200
}

test "a first-free stage that's dragged to another lane is pinned there, even from the queue" {
  (batch, y) = each((2, at_mixer_2), (3, at_queue + 54.0))
  tab = open_with(reds_sharing_tanks(2))
  point(tab, 10.0, y)
  tab.pointer_down()
  point(tab, 10.0, at_mixer_1)
  tab.pointer_up()
  expect saved_plan(tab) == with_stage_in(reds_sharing_tanks(2), batch, 0, "Mixer 1")
}

test "a recipe is only dropped on a vessel that can do its first stage" {
  // The lanes are Disperser A, Disperser B and Mill.
  tab = open_with(mill_works())
  carry_first_recipe(tab, 0.0, 135.0)
  tab.pointer_up()
  expect tab.is_visible("Premix is limited to Disperser A or Disperser B.")
    and tab.count(css(".bar")) == 0

  carry_first_recipe(tab, 0.0, 81.0)
  tab.pointer_up()
  expect saved_plan(tab) == black_on_disperser_b() and lane_of(tab, "#bar-1-1") == "Mill"
  expect drawn_over(tab, "#bar-1-1 .working") == (50, 110)
  expect figures(tab).canned_by == "08:40"

  point(tab, 80.0, 135.0)
  tab.pointer_down()
  point(tab, 80.0, 27.0)
  tab.pointer_up()
  expect tab.is_visible("Grind is limited to Mill.") and saved_plan(tab) == black_on_disperser_b()
}

test "neither a recipe nor a stage is dropped on a vessel that's out of service" {
  // The lanes are Mixer 1, Mixer 2 and Mixer 3.
  plan = with_vessel_out(top_mixer_idle(), "Mixer 2")
  tab = open_with(plan)
  if each(true, false) {
    carry_first_recipe(tab, 60.0, at_mixer_2)
  } else {
    point(tab, 130.0, 135.0)
    tab.pointer_down()
    point(tab, 150.0, at_mixer_2)
  }

  tab.pointer_up()
  expect tab.is_visible("Mixer 2 is out of service. Mix needs a mixer: Mixer 1 or Mixer 3.")
  expect saved_plan(tab) == plan
}

// What can move the time axis under a pointer that's only going up or down.
type Upset = typed_time | typed_own_time | other_tab | tremble_at_the_edge

test "a drag with no sideways movement never changes its batch's due time" {
  set_time_limit(120s)
  upset = Upset.all[each(0..Upset.all.size)]
  by_finger = each(false, true)
  var expected = Example.busy_day.plan()
  tab = open_with(expected)
  if upset is :typed_time | :typed_own_time {
    batch = if upset == :typed_time { 7 } else { 5 }
    tab.click(css("#bar-{batch}-0"))
    tab.type("Due", "18:00")
    expected.set_due(batch, 12 * 60)
  }

  // At this width, only the start of B5's Disperse is on the screen.
  if upset == :tremble_at_the_edge { tab.resize(410, 1200) }

  bar = tab.bounding_box(css("#bar-5-0"))
  (x, y) = (bar.x + 10.0, bar.y + 20.0)
  if by_finger {
    tab.finger_down(css("html"), x, y)
    wait(1s)
  } else {
    tab.point_at(css("html"), x, y)
    tab.pointer_down()
  }

  if upset == :other_tab {
    expected.set_due(7, 3000)
    tab.store(:local, "plan", json.encode(expected))
  }

  (to_x, to_y) = (if upset == :tremble_at_the_edge { x + 1.0 } else { x }, y + 54.0)
  if by_finger {
    tab.finger_move(css("html"), to_x, to_y)
  } else {
    tab.point_at(css("html"), to_x, to_y)
  }

  wait(500ms)
  if by_finger { tab.finger_up() } else { tab.pointer_up() }

  expected.set_vessel(5, 0, vessel_id(expected, "Mixer 2"))
  expect saved_plan(tab).batches == expected.batches
}

test "an edit that's made during a drag doesn't save the drag with it" {
  tab = open_with(queue_for_the_tank())
  tab.click("B1 Mix")
  point(tab, 10.0, at_mixer_1)
  tab.pointer_down()
  point(tab, 250.0, at_mixer_1)
  tab.type("Vessel for Rest", "First free")
  tab.press("escape")
  tab.pointer_up()
  expect saved_plan(tab) == with_stage_in(queue_for_the_tank(), 1, 1, free)
}
