// Helpers for page tests.
import json
import test_tabs { BrowserTab, css, open_tab }
import ./rules/plan { Plan }

pub fn open_with(plan: Plan) -> BrowserTab {
  tab = open_tab("/")
  tab.resize(1400, 1200)
  tab.store(:local, "plan", json.encode(plan))
  tab.reload()
  tab
}

pub fn saved_plan(tab: BrowserTab) -> Plan {
  json.try_decode<Plan>(tab.stored(:local, "plan") else "") else panic("no plan is saved")
}

// This doesn't answer the question that the page may then ask.
pub fn open_file(tab: BrowserTab, name: Str, text: Str) {
  tab.add_file(name, "application/json", text.bytes)
  tab.type(css("input[type=file]"), name)
}

// The figures above the chart.
pub data Readings { canned_by: Text, blocked: Text, late: Text, held_too_long: Text, stuck: Text }

pub fn figures(tab: BrowserTab) -> Readings { readings_in(tab, "strong") }

// What a preview says under each figure, such as "was 2 h".
pub fn former_figures(tab: BrowserTab) -> Readings { readings_in(tab, "small") }

fn readings_in(tab: BrowserTab, tag: Str) -> Readings {
  (labels, texts) = (tab.texts(css(".figures dt")), tab.texts(css(".figures {tag}")))
  expect texts.size == labels.size
  under = Map.of(List.filled_by(labels.size, i => i), i => (labels[i], texts[i]))
  Readings {
    canned_by: under["All canned by"],
    blocked: under["Vessels blocked"],
    late: under["Late starts"],
    held_too_long: under["Held too long"],
    stuck: under["Stuck"],
  }
}

// This is read from the axis, whose labels are an hour apart in these tests.
pub fn pixels_a_minute(tab: BrowserTab) -> F64 {
  labels = tab.bounding_boxes(css(".axis span"))
  (labels[1].x - labels[0].x) / 60.0
}

// The minutes from which and to which an element is drawn.
pub fn drawn_over(tab: BrowserTab, selector: Str) -> (Int, Int) {
  box = tab.bounding_box(css(selector))
  left = box.x - tab.bounding_box(css("#tracks")).x
  scale = pixels_a_minute(tab)
  (nearest(left / scale), nearest((left + box.width) / scale))
}

fn nearest(minute: F64) -> Int {
  minute.round().to_int() else panic("that isn't on the chart")
}

// The name of the lane that an element's lower edge is in.
pub fn lane_of(tab: BrowserTab, selector: Str) -> Text {
  box = tab.bounding_box(css(selector))
  lanes = tab.bounding_boxes(css(".lane-names li"))
  index = lanes.find_last_where(lane => lane.y < box.y + box.height - 4.0)
    else panic("that's above the lanes")
  tab.texts(css(".lane-names li"))[index]
}
