import json
import test_tabs { css }
import ../fixtures/builders { add, free, plant, revise, with_batches, with_vessel_out }
import ../fixtures/plans { circle_of_three, queue_for_the_tank, reds_sharing_tanks }
import ../fixtures/recipes { blue, red, yellow }
import ../pages { drawn_over, figures, lane_of, open_with, saved_plan }
import ../rules/plan { Plan }

with test_tabs

test "a blocked stage is stretched and hatched, and its transfer is on both vessels and the pump" {
  tab = open_with(queue_for_the_tank())
  expect tab.texts(css(".axis span")) == ["06:00", "07:00", "08:00", "09:00", "10:00", "11:00"]
  expect ["#bar-2-0", "#bar-2-1", "#transfer-2-0"].map(it => lane_of(tab, it))
    == ["Mixer 2", "Tank 1", "Pump 1"]
  expect drawn_over(tab, "#bar-2-0 .working") == (0, 30)
  expect drawn_over(tab, "#bar-2-0 .blocked") == (30, 50)
  expect drawn_over(tab, "#bar-2-0 .overdue") == (50, 110)
  for part in ["#bar-2-0 .emptying", "#bar-2-1 .filling", "#transfer-2-0"] {
    expect drawn_over(tab, part) == (110, 120)
  }

  expect tab.bounding_box(css("#transfer-2-0")).overlaps(tab.bounding_box(css("#bar-2-0")))
  expect drawn_over(tab, "#queued-3") == (60, 120)
  expect tab.texts(css(".queued")) == ["B3 1 h late"]
  expect tab.count(css(".bar .blocked")) == 2
}

test "a stuck batch is hatched to the end of the chart" {
  tab = open_with(circle_of_three())
  expect drawn_over(tab, "#bar-2-0 .blocked") == (45, 360)
  expect tab.texts(css(".stalled")) == ["B1 waits for B2", "B2 waits for B3", "B3 waits for B1"]
  expect tab.texts(css(".queued")) == ["B4 never starts"]
}

test "two transfers at once are on different pumps" {
  plan = with_batches(plant(mixers: 2, pumps: 2), [
    (yellow, "06:00", ["Mixer 1", "Mixer 1"]),
    (yellow, "06:00", ["Mixer 2", "Mixer 2"]),
  ])
  tab = open_with(plan)
  expect ["#transfer-1-1", "#transfer-2-1"].map(it => lane_of(tab, it)) == ["Pump 1", "Pump 2"]
}

test "a circle's arrows go from each vessel to the one that it wants" {
  tab = open_with(circle_of_three())
  expect drawn_over(tab, ".loop").0 == 45
  starts = [1, 2, 3].map(nth => lane_of(tab, ".loop circle:nth-of-type({nth})"))
  ends = [1, 2, 3].map(nth => lane_of(tab, ".loop polygon:nth-of-type({nth})"))
  expect starts == ["Mixer 1", "Tank 1", "Mixer 2"] and ends == ["Tank 1", "Mixer 2", "Mixer 1"]
}

test "zooming in spreads the same minutes over more room" {
  tab = open_with(queue_for_the_tank())
  expect not tab.overflows_horizontally(css(".scroller"))
  tab.click("Zoom in")
  expect tab.overflows_horizontally(css(".scroller"))
  expect drawn_over(tab, "#bar-2-0 .overdue") == (50, 110)
}

test "a blocked or stuck bar names its batch wherever that fits, though its work is too short to" {
  // A late batch stretches the axis, until B2's 2 hours in its mixer are too narrow too.
  for (due, tags) in [(300, ""), (2000, "B2"), (9000, "")] {
    var plan = queue_for_the_tank()
    plan.set_due(3, due)
    tab = open_with(plan)
    expect tab.texts(css(".name-tag")).join("") == tags
    if due == 2000 {
      (tag, bar) = (tab.bounding_box(css(".name-tag")), tab.bounding_box(css("#bar-2-0")))
      expect bar.x <= tag.x and tag.x + tag.width <= bar.x + bar.width
    }
  }

  var stuck = circle_of_three()
  stuck.set_due(4, 9000)
  tab = open_with(stuck)
  expect tab.texts(css(".name-tag")) == ["B1", "B2", "B3"]
  expect not tab.bounding_box(css("#bar-1-0 .name-tag"))
    .overlaps(tab.bounding_box(css("#bar-1-0 .stalled")))
}

test "ivory is hatched in a darker shade in the light, on the chart and on the floor" {
  var plan = circle_of_three()
  revise(edit plan, blue, it => it.paint = :ivory)
  tab = open_with(plan)
  expect (tab.attribute(css("#bar-2-0"), "style") else "").contains("--hatch: light-dark(#98834d")
  expect tab.count(css("#floor .mix [fill^='light-dark(#98834d']")) == 1
}

test "batches that never start scroll in their rows, and leave the reports on the screen" {
  var plan = circle_of_three()
  for _ in 4..40 { add(edit plan, yellow, "08:00", ["Mixer 1", "Mixer 1"]) }
  tab = open_with(plan)
  tab.resize(1400, 800)
  expect tab.count(css(".queued")) == 37 and tab.is_visible("37 never start")
  report = tab.bounding_box(css(".circle ul"))
  expect report.y + report.height < 800.0

  tab.click("B40 never starts")
  expect drawn_over(tab, "#queued-40") == (120, 360)
  tab.click("Remove batch")
  expect not saved_plan(tab).batches.has(40)
}

test "a vessel that's out of service keeps its lane, which is empty and marked" {
  tab = open_with(with_vessel_out(reds_sharing_tanks(3), "Tank 1"))
  expect tab.texts(css(".vessel-name span")) == ["Mixer 1", "Mixer 2", "Tank 1", "Tank 2", "Tank 3"]
  expect tab.texts(css(".vessel-name.out :is(span, small)")) == ["Tank 1", "out of service"]
  expect tab.count(css(".vessel-name small")) == 1

  lane = tab.bounding_box(css(".lane.out"))
  expect lane == tab.bounding_boxes(css(".lane"))[2]
  bars = tab.bounding_boxes(css(".bar"))
  expect bars.size == 6 and bars.all(bar => not (lane.y <= bar.y < lane.y + lane.height))
}

test "the chart and the floor both have the mixers and then the tanks, each in the plan's order" {
  plan = with_batches(plant(mixers: 2, tanks: 2), [(red, "06:00", [free, free])])
  var file = json.decode<json.Tree>(json.encode(plan))
  _ = file.edit_at(["vessels"], entries => if edit entries is :list(items) { items.reverse() })
  turned = json.decode<Plan>(json.encode(file))
  expect turned.vessels.values().map(it => "{it.name}")
    == ["Tank 2", "Mixer 2", "Tank 1", "Mixer 1"]

  tab = open_with(turned)
  for names in [".vessel-name span", "#floor .vessel .name"] {
    expect tab.texts(css(names)) == ["Mixer 2", "Mixer 1", "Tank 2", "Tank 1"]
  }

  expect ["#bar-1-0", "#bar-1-1"].map(bar => lane_of(tab, bar)) == ["Mixer 2", "Tank 2"]
  expect figures(tab).canned_by == "07:50"
}
