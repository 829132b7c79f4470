import test_tabs { css, open_tab }
import ./fixtures/plans { largest_plan }
import ./pages { Readings, figures, open_with, saved_plan }
import ./rules/examples { Example }

with test_tabs

test "the page opens on a busy day" {
  tab = open_tab("/")
  expect tab.texts(css(".lane-names li"))
    == ["Mixer 1", "Mixer 2", "Mixer 3", "Tank 1", "Tank 2", "Pump 1", "Not started"]
  expect tab.texts(css(".figures dt"))
    == ["All canned by", "Vessels blocked", "Late starts", "Held too long", "Stuck"]
  expect figures(tab) == Readings {
    canned_by: "Never",
    blocked: "2 h 10 min + ∞",
    late: "10 min",
    held_too_long: "2 batches",
    stuck: "2 batches",
  }

  expect tab.texts(css(".stalled")) == ["B6 waits for B7", "B7 waits for B6"]
}

test "the README's example finds the circular wait, previews a tank and keeps a fix" {
  tab = open_tab("/")
  expect tab.texts(css(".circle h3, .circle li")) == [
    "Circular wait from 13:20: B6 and B7",
    "B6 is in Mixer 1 and needs Tank 1, which holds B7",
    "B7 is in Tank 1 and needs Mixer 1, which holds B6",
  ]

  tab.click("Preview one more tank")
  expect tab.texts(css(".changes, #harms"))
    == ["B1’s Lab check moves to Tank 3. B6’s Deaerate moves to Tank 3.", "No batch is harmed."]
  expect figures(tab) == Readings {
    canned_by: "15:40",
    blocked: "2 h 35 min",
    late: "10 min",
    held_too_long: "None",
    stuck: "None",
  }

  tab.click("Discard")
  tab.click("Find a fix for B6 and B7")
  expect tab.texts(css(".changes")) == ["B6’s Blend moves to Mixer 2."]
  expect tab.texts(css(".held h3")) == ["B3 Cobalt enamel is held too long after Grind"]

  tab.click("Keep the fix")
  expect figures(tab) == Readings {
    canned_by: "15:55",
    blocked: "2 h 15 min",
    late: "45 min",
    held_too_long: "1 batch",
    stuck: "None",
  }

  tab.click("Undo")
  expect saved_plan(tab) == Example.busy_day.plan()
}

test "the help gives the rules" {
  tab = open_tab("/")
  tab.click("Help")
  expect tab.has_text(css("dialog"), "No vessel holds two batches")
  tab.click("Close")
  expect tab.count(css("dialog")) == 0
}

test "the largest plan is drawn and previewed" {
  set_time_limit(120s)
  tab = open_with(largest_plan())
  expect tab.count(css(".bar")) == 320
  tab.click("Preview one more tank")
  expect tab.count(css(".vessel-name")) == 16
  tab.click("Keep the tank")
  tab.click("Preview one more tank")
  expect tab.is_visible("The plant is full, at 16 vessels.")
}

test "the largest plan is made first free, and still takes a tank" {
  set_time_limit(120s)
  tab = open_with(largest_plan())
  tab.click("Preview all first free")
  tab.click("Keep first free")
  expect tab.count(css(".bar.first-free")) == tab.count(css(".bar")) and tab.count(css(".bar")) > 0
  tab.click("Preview one more tank")
  expect tab.is_visible("Tank 8 can do every tank stage.")
}

test "a tank is taken out of the largest plan, and put back" {
  set_time_limit(120s)
  tab = open_with(largest_plan())

  // Every other batch has its second stage there.
  var freed = largest_plan()
  for batch in 1..40 by 2 { freed.set_vessel(batch, 1, none) }

  tab.click("Plant")
  for lanes_out in [1, 0] {
    tab.click("In service: Tank 1")
    expect tab.count(css(".lane.out")) == lanes_out
    expect saved_plan(tab).batches == freed.batches
  }
}

test "the page fits a phone" {
  tab = open_tab("/")
  tab.resize(360, 740)
  tab.click("Preview one more tank")
  tab.click("B1 Disperse")
  expect not tab.overflows_horizontally(css("html"))
  tab.click("Discard")
  tab.click("Edit Oxide primer")
  expect not tab.overflows_horizontally(css("dialog"))
}

test "random use breaks nothing" {
  set_time_limit(120s)
  open_tab("/").run_random_steps(60)
}

test "random use of limits and first-free stages breaks nothing" {
  set_time_limit(120s)
  open_with(Example.one_mill.plan()).run_random_steps(60)
}

test "everything that has a tooltip can be reached with Tab" {
  tab = open_tab("/")
  for button in ["B1 Disperse", "Preview one more tank", "Discard", "Plant", "Done", "New recipe"] {
    tab.click(button)
    reachable = css("[data-tip]:is(button, input, [tabindex='0'], :has(input))")
    expect tab.count(reachable) == tab.count(css("[data-tip]")) and tab.count(reachable) > 0
  }
}
