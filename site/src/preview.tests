import test_tabs { css, open_tab, wait }
import ./fixtures/builders { add, at, free, plant, with_batches, with_vessel_out }
import ./fixtures/plans {
  a_tank_left_for_red, all_three_stuck, opposite_ways, passing_place, queue_for_the_tank,
  reds_sharing_tanks, soak_behind_a_rest, two_reds_at, two_spoiled_of_three,
}
import ./fixtures/recipes { blue, brown, red, yellow }
import ./pages {
  Readings, drawn_over, figures, former_figures, lane_of, open_with, pixels_a_minute, saved_plan,
}
import ./rules/clock
import ./rules/drawn { drawn_plan, fixed_draws }
import ./rules/tally { harmed_batches }

with test_tabs

test "a previewed tank is compared with the plan, and leaves no trace if it's discarded" {
  tab = open_with(queue_for_the_tank())
  tab.click("Preview one more tank")
  expect tab.texts(css(".changes")) == ["B1’s Rest moves to Tank 2. B3’s Rest moves to Tank 2."]
  expect lane_of(tab, "#bar-1-1") == "Tank 2"
  expect figures(tab) == Readings {
    canned_by: "09:10",
    blocked: "40 min",
    late: "0 min",
    held_too_long: "None",
    stuck: "None",
  }

  expect former_figures(tab) == Readings {
    canned_by: "was 10:30",
    blocked: "was 2 h",
    late: "was 1 h",
    held_too_long: "was 2 batches",
    stuck: "no change",
  }

  expect tab.is_disabled("Preview one more tank") and tab.is_disabled("Add a batch of Pink")

  tab.click("Discard")
  expect saved_plan(tab) == queue_for_the_tank() and tab.is_disabled("Undo")
  expect tab.texts(css(".vessel-name")) == ["Mixer 1", "Mixer 2", "Tank 1"]
}

test "moves in a preview are kept with it, as one step" {
  tab = open_with(queue_for_the_tank())
  tab.click("Preview one more tank")
  tab.press_in("B3 Mix", "shift+right")
  tab.press("delete")
  expect tab.has_text(css(".changes"), "B3 is due 1 h later, at 08:00.")
  expect saved_plan(tab) == queue_for_the_tank()

  tab.click("Keep the tank")
  expect saved_plan(tab).vessels.size == 4 and saved_plan(tab).batch(3).due == at("08:00")
  tab.click("Undo")
  expect saved_plan(tab) == queue_for_the_tank()
}

test "the preview says when a new tank is no use" {
  tab = open_with(with_batches(plant(mixers: 2), [
    (yellow, "06:00", ["Mixer 1", "Mixer 2"]),
    (yellow, "06:00", ["Mixer 2", "Mixer 1"]),
  ]))
  tab.click("Preview one more tank")
  expect tab.has_text(css(".changes"), "No stage uses the new tank.")
}

test "the preview says when an idle tank would do" {
  var plan = queue_for_the_tank()
  plan.add_vessel(:tank)
  tab = open_with(plan)
  tab.click("Preview one more tank")
  expect tab.has_text(css(".changes"), "Tank 2 would do as well as a new tank.")
}

test "a preview ends when another tab changes the plan, and only then is that said" {
  why = "The preview ended because another tab changed the plan."
  tab = open_with(queue_for_the_tank())
  other = open_tab("/")
  tab.click("Preview one more tank")
  other.click("Add a batch of Blue")
  expect tab.count(css("#preview")) == 0 and tab.is_visible("B4 Soak")
  wait(1m)
  expect tab.is_visible(why) and not other.is_visible(why)

  tab.click("Dismiss")
  other.click("Add a batch of Blue")
  wait(1s)
  expect tab.is_visible("B5 Soak") and not tab.is_visible(why)
}

test "a fix that ends two problems is preferred, and can be kept" {
  tab = open_with(queue_for_the_tank())
  tab.click("Find a fix for B3’s Mix")

  // B3 then goes second, and waits 20 minutes for the tank. B2 waits 10.
  expect tab.texts(css(".changes")) == ["B2 is due 2 h 30 min later, at 08:30."]
  expect figures(tab) == Readings {
    canned_by: "10:30",
    blocked: "30 min",
    late: "0 min",
    held_too_long: "None",
    stuck: "None",
  }

  tab.click("Keep the fix")
  tab.reload()
  expect tab.is_visible("Every batch gets through, and no mix is held too long.")
}

test "a fix that's moved back to where it began leaves nothing to undo when it's kept" {
  plan = two_reds_at("06:00", "07:00")
  tab = open_with(plan)
  tab.click("Find a fix for B2’s Mix")
  expect tab.texts(css("#preview h2, .changes"))
    == ["Preview of a fix", "B2 is due 5 min later, at 07:05."]

  tab.press_in("B2 Mix", "left")
  expect tab.texts(css(".changes, #harms")) == ["Nothing is changed.", "No batch is harmed."]

  tab.press_in("B2 Mix", "left")
  expect tab.texts(css(".changes, #harms li")) == [
    "B2 is due 5 min earlier, at 06:55.",
    "B2 is 10 min past its limit after Mix, where it was 5 min past.",
  ]

  tab.press_in("B2 Mix", "right")
  tab.click("Keep the fix")
  expect tab.count(css("#preview")) == 0 and saved_plan(tab) == plan and tab.is_disabled("Undo")
}

test "Find a fix says so if it finds none, and opens no preview" {
  tab = open_with(two_reds_at("05:55 day 8", "05:55 day 8"))
  tab.click("Find a fix for B2’s Mix")
  expect tab.is_visible(
    "No single move or delay was found that ends this and harms no other batch."
  )
  expect tab.count(css("#preview")) == 0 and tab.is_disabled("Undo")
}

test "the undo key can't change the plan behind a preview" {
  tab = open_with(queue_for_the_tank())
  tab.click("Add a batch of Blue")
  tab.click("Preview one more tank")
  tab.press("ctrl+z")
  expect saved_plan(tab).batches.size == 4
}

test "the tank's preview names the batch that it spoils, until that move is taken back" {
  tab = open_with(soak_behind_a_rest())
  tab.click("Preview one more tank")
  expect tab.texts(css(".changes")) == ["B1’s Soak moves to Tank 2."]
  expect tab.texts(css("#harms h3, #harms li")) == [
    "Keeping this harms 1 batch.",
    "B1 is 10 min past its limit after Soak, where it was within it.",
  ]

  tab.press_in("B1 Soak", "up")
  expect tab.texts(css("#harms")) == ["No batch is harmed."]
}

test "a fix's preview names a spoiled mix that has to wait longer" {
  tab = open_with(two_spoiled_of_three())
  tab.click("Find a fix for B3’s Mix")
  expect tab.texts(css(".changes")) == ["B3 is due 3 h later, at 09:20."]
  expect tab.texts(css("#harms li"))
    == ["B2 is 1 h past its limit after Mix, where it was 30 min past."]
}

test "a fix's preview names a batch that's freed only to spoil" {
  tab = open_with(all_three_stuck())
  tab.click("Find a fix for B1 and B2")
  expect tab.texts(css(".changes")) == ["B1 is due 2 h 30 min later, at 08:50."]
  expect tab.texts(css("#harms li"))
    == ["B3 is freed, but is 1 h 20 min past its limit after Mix, where it was within it."]
}

test "a preview names the batches that a move in it gets stuck" {
  tab = open_with(opposite_ways())
  tab.click("Preview one more tank")
  expect tab.has_text(css(".changes"), "No stage uses the new tank.")
  expect tab.texts(css("#harms")) == ["No batch is harmed."]

  tab.click("B2 Soak")
  tab.type("Due", "06:00")
  tab.press("enter")
  expect tab.texts(css("#harms h3, #harms li"))
    == ["Keeping this harms 2 batches.", "B1 gets stuck.", "B2 gets stuck."]
}

test "whatever is done in a preview, it names just the batches that keeping it harms" {
  set_time_limit(120s)
  var counts = List<Int>()
  for plan in fixed_draws()[..12].map(drawn_plan) {
    tab = open_with(plan)
    tab.click("Preview one more tank")
    tab.press_in(css("#bar-1-0"), "shift+right")

    // A fix that's found in a preview adds to it.
    fix = css("article:first-of-type [aria-label^='Find a fix']")
    if tab.count(fix) > 0 { tab.click(fix) }

    named = tab.texts(css("#harms li")).map(line => Text(line.cut(' ').0))
    says_none = tab.is_visible("No batch is harmed.")
    tab.click("Keep the tank")
    expect named == harmed_batches(plan, saved_plan(tab)).map(batch => "B{batch}")
    expect says_none == named.is_empty()
    counts.push(named.size)
    tab.close()
  }

  expect counts.has(0) and counts.any(count => count > 1)
}

test "the list waits for a drop, so the chart holds still during a drag" {
  tab = open_with(opposite_ways())
  tab.click("Preview one more tank")
  top = tab.bounding_box(css("#tracks")).y
  tab.point_at(css("#tracks"), 190.0 * pixels_a_minute(tab), 81.0)
  tab.pointer_down()
  tab.point_at(css("#tracks"), 10.0 * pixels_a_minute(tab), 81.0)
  expect tab.count(css(".circle")) == 1 and tab.bounding_box(css("#tracks")).y == top
  tab.pointer_up()
  expect tab.texts(css("#harms li")) == ["B1 gets stuck.", "B2 gets stuck."]
}

test "a long list scrolls just above the Keep button, and leaves a phone room for the chart" {
  var plan = opposite_ways()
  for hour in 3..=40 {
    add(edit plan, brown, clock.moment(hour * 120), ["Mixer 1", "Tank 1"])
  }

  tab = open_with(plan)
  tab.resize(360, 740)
  tab.click("Preview one more tank")
  tab.click("B2 Soak")
  tab.type("Due", "06:00")
  tab.press("enter")
  expect tab.texts(css("#harms li")) == List.filled_by(40, i => "B{i + 1} gets stuck.")

  (list, keep) = (tab.bounding_box(css("#harms")), tab.bounding_box("Keep the tank"))
  expect 0.0 <= keep.y - (list.y + list.height) <= 20.0
  expect tab.bounding_box(css("#preview")).height < 740.0 * 0.4
  expect not tab.overflows_horizontally(css("html"))
}

test "first-free stages take the previewed tank, which joins their limit if it's kept" {
  tab = open_with(reds_sharing_tanks(2))
  tab.click("Preview one more tank")
  expect tab.is_visible("Tank 3 can do every tank stage.")
  expect tab.texts(css(".changes, #harms")) == ["B3’s Rest uses Tank 3.", "No batch is harmed."]
  expect lane_of(tab, "#bar-3-1") == "Tank 3" and drawn_over(tab, "#bar-3-1").0 == 70
  expect figures(tab) == Readings {
    canned_by: "08:30",
    blocked: "10 min",
    late: "40 min",
    held_too_long: "None",
    stuck: "None",
  }

  tab.click("Discard")
  expect saved_plan(tab) == reds_sharing_tanks(2)

  tab.click("Preview one more tank")
  tab.click("Keep the tank")
  kept = saved_plan(tab)
  expect kept.recipe_of(1).stages.map(it => it.limited_to) == [none, some(kept.vessels_of(:tank))]
  expect kept.vessels_of(:tank).size == 3 and kept.batches == reds_sharing_tanks(2).batches
}

test "making every stage first free is previewed, with the batch that pays for it" {
  tab = open_with(a_tank_left_for_red())
  expect figures(tab).canned_by == "10:20" and figures(tab).held_too_long == "None"

  tab.click("Preview all first free")
  expect lane_of(tab, "#bar-2-0") == "Tank 2" and drawn_over(tab, "#bar-2-0").0 == 10
  expect figures(tab).canned_by == "09:30"
  expect tab.texts(css(".changes, #harms li")) == [
    "Every stage of every batch is first free.",
    "B3 is 1 h 25 min past its limit after Mix, where it was within it.",
  ]
  expect saved_plan(tab) == a_tank_left_for_red() and tab.is_disabled("Preview all first free")

  tab.click("Keep first free")
  expect saved_plan(tab).batches.values().map(it => it.route) == [[none], [none], [none, none]]
  tab.click("Undo")
  expect saved_plan(tab) == a_tank_left_for_red()
}

test "a fix adds to the first-free preview, which says what stays pinned" {
  tab = open_with(a_tank_left_for_red())
  tab.click("Preview all first free")
  tab.click("Find a fix for B3’s Mix")
  expect tab.texts(css("#preview h2, .changes, #harms")) == [
    "Preview with every stage first free",
    "B2’s Stand is pinned to Tank 1. Every other stage of every batch is first free.",
    "No batch is harmed.",
  ]
}

test "a tank that's out of service isn't waited for, or said to do as well as a new one" {
  expect figures(open_with(passing_place())).canned_by == "07:50"

  tab = open_with(with_vessel_out(passing_place(), "Tank 2"))
  expect tab.texts(css(".circle h3, .circle li")) == [
    "Circular wait from 06:40: B1 and B2",
    "B1 is in Mixer 1 and needs Tank 1, which holds B2",
    "B2 is in Tank 1 and needs Mixer 1, which holds B1",
  ]

  tab.click("Preview one more tank")
  expect tab.texts(css(".changes")) == ["B1’s Rest uses Tank 3."]
  expect figures(tab).canned_by == "07:50"

  tab.click("Keep the tank")
  kept = saved_plan(tab)
  expect kept.vessels_of(:tank).map(id => kept.is_out_of_service(id)) == [false, true, false]
}

test "a tank that would spoil a mix for longer isn't said to do as well" {
  tab = open_with(with_batches(plant(mixers: 3, tanks: 2), [
    (red, "06:10", [free, free]),
    (red, "07:00", [free, free]),
    (red, "07:00", [free, free]),
    (blue, "06:30", [free, free]),
    (blue, "06:00", [free, free]),
  ]))
  tab.click("Preview one more tank")
  expect figures(tab).canned_by == "09:10"
  expect tab.texts(css(".changes")) == ["B1’s Rest uses Tank 3."]
  expect tab.texts(css(".held h3")) == ["B3 Red is held too long after Mix"]
  expect tab.has_text(css(".held"), "It waits 20 min")
}

test "a tank that would finish later isn't said to do as well" {
  tab = open_with(with_batches(plant(mixers: 2, tanks: 2), [
    (red, "06:30", [free, free]),
    (red, "06:00", [free, free]),
    (blue, "06:20", [free, free]),
  ]))
  tab.click("Preview one more tank")
  expect figures(tab).canned_by == "08:20"
  expect tab.texts(css(".changes")) == ["B1’s Rest uses Tank 3."]
}

test "a tank that breaks a circle as soon as a new one is said to do as well" {
  tab = open_with(with_batches(plant(tanks: 2), [
    (red, "06:00", ["Mixer 1", "Tank 1"]),
    (blue, "06:00", ["Tank 1", "Mixer 1"]),
  ]))
  tab.click("Preview one more tank")
  expect figures(tab).canned_by == "07:50"
  expect tab.texts(css(".changes"))
    == ["B1’s Rest moves to Tank 3. Tank 2 would do as well as a new tank."]
}
