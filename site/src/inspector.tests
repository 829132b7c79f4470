import test_tabs { BrowserTab, css, wait }
import ./fixtures/builders { at, free, limit, route_of, with_stage_in, with_vessel_out }
import ./fixtures/plans {
  black_on_disperser_b, circle_of_three, queue_for_the_tank, reds_sharing_tanks, soak_behind_a_rest,
  three_whites_for_two_pumps, top_mixer_idle, two_pairs, two_reds_at,
}
import ./fixtures/recipes { black }
import ./pages { lane_of, open_with, saved_plan }
import ./rules/examples { Example }

with test_tabs

test "a selected batch tells what happens at each stage" {
  tab = open_with(queue_for_the_tank())
  tab.click("B3 Mix")
  expect tab.texts(css(".inspector li p")) == [
    "Starts 1 h late. Works from 08:00 to 08:30. Waits 40 min for Tank 1 (held by B2). Pumped out by 09:20.",
    "Works from 09:20 to 10:20. Pumped out by 10:30.",
  ]
}

test "a batch's story says when it stays in its vessel, and who has the pumps" {
  tab = open_with(three_whites_for_two_pumps())
  tab.click("B3 Premix")
  expect tab.texts(css(".inspector li p")) == [
    "Works from 06:05 to 06:25. Stays here for its next stage.",
    "Works from 06:25 to 06:55. Waits 5 min for a pump (busy with B1 and B2). Pumped out by 07:10.",
  ]
}

test "a batch that never starts can still be selected and removed" {
  tab = open_with(circle_of_three())
  tab.click("B4 never starts")
  expect tab.texts(css(".inspector li p"))
    == ["Never starts, since B3 never leaves Mixer 2.", "Never reached."]
  tab.click("Remove batch")
  expect saved_plan(tab).batches.keys() == [1, 2, 3] and tab.count(css(".inspector")) == 0
}

test "the fields move a batch" {
  tab = open_with(queue_for_the_tank())
  tab.click("B3 Mix")
  tab.type("Vessel for Mix", "Mixer 1")
  tab.type("Due", "13:07")
  tab.press("enter")
  tab.type("Due day", "Day 2")
  expect route_of(saved_plan(tab), 3) == ["Mixer 1", "Tank 1"]
  expect saved_plan(tab).batch(3).due == at("13:07 day 2")
}

test "a time that's left typed goes to its own batch, and can't be outside the week" {
  tab = open_with(queue_for_the_tank())
  tab.click("B3 Mix")
  tab.type("Due", "06:00")
  tab.click("B1 Mix")
  expect saved_plan(tab).batch(3).due == at("06:00")
  tab.type("Due", "05:00")
  tab.click(css("h1"))
  expect saved_plan(tab).batch(1).due == at("05:00 day 2")
  tab.type("Due day", "Day 1")
  expect saved_plan(tab).batch(1).due == at("06:00") and tab.value("Due") == "06:00"

  tab.type("Due day", "Day 8")
  tab.type("Due", "07:00")
  tab.press("enter")
  expect saved_plan(tab).batch(1).due == at("06:00 day 8") and tab.value("Due") == "06:00"
}

test "the keys move, remove and bring back a batch" {
  tab = open_with(queue_for_the_tank())
  tab.focus("B3 Mix")
  for key in ["up", "up", "shift+right", "left"] { tab.press(key) }
  expect route_of(saved_plan(tab), 3) == ["Mixer 1", "Tank 1"] and tab.value("Due") == "07:55"
  tab.press("delete")
  expect saved_plan(tab).batches.size == 2
  tab.press("ctrl+z")
  expect saved_plan(tab).batch(3).due == at("07:55")
}

test "a typed time is kept when a press on the empty chart closes its field" {
  tab = open_with(queue_for_the_tank())
  tab.click("B3 Mix")
  tab.type("Due", "09:00")
  tab.point_at(css("#tracks"), 1100.0, 27.0)
  tab.pointer_down()
  tab.pointer_up()
  expect saved_plan(tab).batch(3).due == at("09:00") and tab.count(css(".inspector")) == 0
}

test "a typed time is kept wherever the next click or tap is" {
  set_time_limit(120s)
  tab = open_with(queue_for_the_tank())
  places: List<Text> = [
    "h1", ".axis", ".lane-names", "#bar-1-0", "#bar-3-1", "#queued-3", "#recipe-1 h3",
    ".held:first-of-type .batch-tag", "[aria-label='Close batch']", ".lane:first-child",
  ]
  var due = 0
  for place in places {
    for by_finger in [false, true] {
      due += 1
      tab.click("B3 Mix")
      tab.type("Due", clock.time_of_day(due))
      if by_finger { tab.tap(css(place)) } else { tab.click(css(place)) }
      expect (place, saved_plan(tab).batches.values().map(it => Int(it.due)))
        == (place, [0, 0, due])
    }
  }
}

test "a time before 06:00 that's typed on day 1 means that night" {
  tab = open_with(soak_behind_a_rest())
  tab.click("B1 Soak")
  for (time, hours) in [("03:00", 21), ("04:00", 22)] {
    tab.type("Due", time)
    tab.press("enter")
    expect saved_plan(tab).batch(1).due == hours * 60
    expect tab.value("Due") == time and tab.texts(css(".inspector header :checked")) == ["Day 2"]
  }

  tab.click("B2 Mix")
  tab.type("Due", "06:00")
  tab.press("enter")
  expect saved_plan(tab).batch(2).due == at("06:00")
}

test "a stage is made first free in its menu, and the chart shows which are" {
  tab = open_with(queue_for_the_tank())
  expect tab.count(css("#tracks .first-free")) == 0
  tab.click("B3 Mix")
  tab.type("Vessel for Mix", "First free")
  tab.reload()
  expect route_of(saved_plan(tab), 3) == [free, "Tank 1"]
  expect tab.count(css("#tracks .first-free")) == 1 and tab.count(css("#bar-3-0.first-free")) == 1
  expect (tab.attribute(css("#bar-3-0"), "data-tip") else "").starts_with("Pink, first free.")

  tab.click("B3 Mix")
  expect tab.texts(css(".stop :checked")) == ["First free", "Tank 1"]
  expect tab.texts(css(".inspector li p"))[0]
    .starts_with("Uses Mixer 1. Works from 07:00 to 07:30.")
}

test "a key only pins a first-free stage if it moves it to another lane" {
  tab = open_with(reds_sharing_tanks(2))
  for key in ["down", "right", "left"] { tab.press_in("B2 Mix", key) }
  expect saved_plan(tab) == reds_sharing_tanks(2)
  tab.press_in("B2 Mix", "up")
  expect saved_plan(tab) == with_stage_in(reds_sharing_tanks(2), 2, 0, "Mixer 1")
}

test "the up key takes a first-free batch that never starts to the lowest vessel that would do" {
  tab = open_with(two_pairs())
  tab.press_in("B5 never starts", "down")
  expect saved_plan(tab) == two_pairs() and tab.count(css("#queued-5.first-free")) == 1
  tab.press_in("B5 never starts", "up")
  expect route_of(saved_plan(tab), 5) == ["Mixer 2", free]
}

test "the keys and the menus only offer vessels that can do the stage" {
  tab = open_with(black_on_disperser_b())
  tab.press_in("B1 Premix", "down")
  expect saved_plan(tab) == black_on_disperser_b()
  expect tab.texts(css("[aria-label='Vessel for Grind'] option")) == ["First free", "Mill"]

  var plan = black_on_disperser_b()
  limit(edit plan, black, 1, ["Mill", "Disperser A"])
  other = open_with(plan)
  other.press_in("B1 Grind", "up")
  expect lane_of(other, "#bar-1-1") == "Disperser A"
}

test "the keys, the menus and + pass by a vessel that's out of service" {
  plan = with_vessel_out(top_mixer_idle(), "Mixer 2")
  tab = open_with(plan)
  tab.click("B2 Mix")
  expect tab.texts(css("[aria-label='Vessel for Mix'] option"))
    == ["First free", "Mixer 1", "Mixer 3"]

  tab.press_in("B2 Mix", "up")
  expect saved_plan(tab) == with_stage_in(plan, 2, 0, "Mixer 1")

  tab.click("Add a batch of Red")
  expect route_of(saved_plan(tab), 3) == ["Mixer 1", "Tank 1"]
}

test "a typed time and the vessel that's chosen after it are both kept, as two steps" {
  tab = open_with(two_reds_at("06:00", "06:00"))
  tab.click("B2 Mix")
  tab.type("Due", "08:00")
  tab.type("Vessel for Mix", "Mixer 1")
  later = two_reds_at("06:00", "08:00")
  expect saved_plan(tab) == with_stage_in(later, 2, 0, "Mixer 1")

  tab.click("Undo")
  expect saved_plan(tab) == later
  tab.click("Undo")
  expect saved_plan(tab) == two_reds_at("06:00", "06:00") and tab.is_disabled("Undo")

  tab.press("ctrl+shift+z")
  expect saved_plan(tab) == later and tab.count(css(".inspector")) == 1
  tab.press("escape")
  expect tab.count(css(".inspector")) == 0
}

fn busy_day_with_b7_typed(time: Str) -> BrowserTab {
  tab = open_with(Example.busy_day.plan())
  tab.click("B7 Warm")
  tab.type("Due", time)
  tab
}

// The pointer's places are in the window, since a mouse doesn't follow a bar that moves.
fn press_on(tab: BrowserTab, target: Str) -> (F64, F64) {
  box = tab.bounding_box(target)
  (x, y) = (box.x + box.width / 2.0, box.y + box.height / 2.0)
  tab.point_at(css("html"), x, y)
  tab.pointer_down()
  (x, y)
}

fn drag_down(tab: BrowserTab, target: Str, pixels: F64) {
  (x, y) = press_on(tab, target)
  for share in [0.5, 1.0] { tab.point_at(css("html"), x, y + pixels * share) }
  tab.pointer_up()
}

// The button comes up where it went down, whatever the page has put there meanwhile.
fn click_in_place(tab: BrowserTab, target: Str) {
  (x, y) = press_on(tab, target)
  tab.point_at(css("html"), x, y)
  tab.pointer_up()
}

fn due_time(tab: BrowserTab, batch: Int) -> Text { clock.moment(saved_plan(tab).batch(batch).due) }

test "a stage that's dragged straight down after a time is typed keeps its own due time" {
  tab = busy_day_with_b7_typed("18:00")
  drag_down(tab, "B5 Disperse", 54.0)
  expect (due_time(tab, 7), due_time(tab, 5)) == ("18:00", "09:20")
  expect lane_of(tab, "#bar-5-0") == "Mixer 2"
}

test "a click on a stage after a time is typed selects its batch" {
  tab = busy_day_with_b7_typed("18:00")
  click_in_place(tab, "B5 Disperse")
  expect due_time(tab, 7) == "18:00" and tab.texts(css(".inspector h2 .batch-tag")) == ["B5"]
}

test "one click on Close batch closes it after a time is typed" {
  tab = busy_day_with_b7_typed("06:00")
  click_in_place(tab, "Close batch")
  expect due_time(tab, 7) == "06:00" and tab.count(css(".inspector")) == 0
}

// What a press has done: the saved plan, the selected batch, the preview and the figures.
fn effects(tab: BrowserTab) -> (Text?, List<Text>) {
  (
    tab.stored(:local, "plan"),
    tab.texts(css(".inspector h2, #preview, .figures, .axis, dialog h2")),
  )
}

test "a press after a typed time does just what it would have done after Enter" {
  set_time_limit(480s)
  (time, in_preview) = each(("18:00", false), ("06:00", false), ("06:00", true))
  others: List<Text> = if in_preview {
    ["Keep the tank", "Discard"]
  } else {
    ["Remove batch", "Remove all batches", "Add a batch of Ochre epoxy", "Preview one more tank"]
  }

  for index, target in others + ["B1 Disperse", "B2 Deaerate", "Close batch", "Zoom in"] {
    var seen = List<(Text?, List<Text>)>()
    for presses_enter in [true, false] {
      tab = open_with(Example.busy_day.plan())
      if in_preview { tab.click("Preview one more tank") }
      tab.click("B7 Warm")
      tab.type("Due", time)
      if presses_enter { tab.press("enter") }
      if index % 2 == 0 { click_in_place(tab, target) } else { tab.tap(target) }
      seen.push(effects(tab))
      tab.close()
    }

    expect (target, seen[1]) == (target, seen[0])
  }
}

test "a press lands on something that the typed time takes away" {
  tab = busy_day_with_b7_typed("18:00")
  if each(true, false) {
    click_in_place(tab, css(".circle li:first-child [aria-label='Show B6']"))
    expect tab.texts(css(".inspector h2 .batch-tag")) == ["B6"]
  } else {
    click_in_place(tab, "Find a fix for B6 and B7")
    expect tab.is_visible("The time that you typed has already ended this.")
  }

  expect due_time(tab, 7) == "18:00" and tab.count(css(".circle, #preview")) == 0
}

test "a typed time is kept, and then drawn, if the drag that follows it is canceled" {
  tab = busy_day_with_b7_typed("18:00")
  tab.point_at(css("#bar-5-0"), 20.0, 20.0)
  tab.pointer_down()
  expect tab.value("Due") == "18:00" and tab.count(css(".circle")) == 1
  tab.point_at(css("#tracks"), 900.0, 27.0)
  tab.press("escape")
  tab.pointer_up()
  expect (due_time(tab, 7), due_time(tab, 5)) == ("18:00", "09:20")
  expect tab.count(css(".circle")) == 0
}

test "a typed time is drawn after a press that ends in no click" {
  tab = busy_day_with_b7_typed("18:00")
  tab.fire_event(css("h1"), "mousedown")
  tab.focus("Play")
  expect due_time(tab, 7) == "18:00" and tab.count(css(".circle")) == 1
  tab.fire_event(css("h1"), "mouseup")
  wait(100ms)
  expect tab.count(css(".circle")) == 0
}
