import test_tabs { BrowserTab, css }
import ./fixtures/builders { free, vessel_id, with_stage_in, with_vessel_out }
import ./fixtures/plans {
  black_on_disperser_b, queue_for_the_tank, reds_sharing_tanks, top_mixer_idle,
}
import ./pages { drawn_over, figures, lane_of, open_file, open_with, saved_plan }
import ./rules/examples { Example }

with test_tabs

test "the chart's lanes follow the plant" {
  tab = open_with(queue_for_the_tank())
  tab.click("Plant")
  expect tab.is_disabled("Remove Tank 1")
  tab.click("Add a tank")
  tab.type("Name of Mixer 1", "Cowles")
  tab.click("Remove Mixer 2")
  tab.type("Transfer pumps", "2")
  tab.click("Done")
  expect tab.texts(css(".lane-names li"))
    == ["Cowles", "Tank 1", "Tank 2", "Pump 1", "Pump 2", "Not started"]
  expect lane_of(tab, "#bar-2-0") == "Cowles" and saved_plan(tab).is_first_free(2, 0)
}

test "a blank or repeated name is turned down" {
  tab = open_with(queue_for_the_tank())
  tab.click("Plant")
  for (name, reason) in [
    (" ", "A vessel needs a name."),
    ("tank 1", "Another vessel is called tank 1."),
  ] {
    tab.type("Name of Mixer 1", name)
    tab.press("enter")
    expect tab.is_visible(reason) and tab.value("Name of Mixer 1") == "Mixer 1"
  }
}

test "a vessel stays while a stage needs it, and one that's added doesn't join a limit" {
  tab = open_with(black_on_disperser_b())
  tab.click("Plant")
  expect tab.is_disabled("Remove Mill") and tab.is_enabled("Remove Disperser A")
  expect tab.is_visible("Mill has to stay, since only it can do Black’s Grind.")
  expect tab.is_visible("Tank 1 has to stay, since only it can do Black’s Rest.")

  tab.click("Remove Disperser B")
  expect saved_plan(tab).is_first_free(1, 0) and lane_of(tab, "#bar-1-0") == "Disperser A"
  expect tab.is_disabled("Remove Disperser A")

  tab.click("Add a mixer")
  tab.click("Done")
  tab.click("B1 Premix")
  expect tab.texts(css(".stop option"))
    == ["First free", "Disperser A", "First free", "Mill", "First free", "Tank 1"]

  for _ in 0..2 { tab.click("Undo") }
  expect saved_plan(tab) == black_on_disperser_b()
}

fn toggle_service(tab: BrowserTab, vessel: Str) {
  tab.click("Plant")
  tab.click("In service: {vessel}")
  tab.click("Done")
}

test "the batches share the other tanks while one is out of service" {
  tab = open_with(reds_sharing_tanks(3))
  expect figures(tab).canned_by == "08:30"

  toggle_service(tab, "Tank 1")
  expect ["#bar-1-1", "#bar-2-1"].map(bar => lane_of(tab, bar)) == ["Tank 2", "Tank 3"]
  expect tab.texts(css(".held p")) == [
    "It waits 40 min in Mixer 1 for Tank 2 or Tank 3 (held by B1 and B2). It keeps for 15 min, which runs out at 07:25.",
  ]
  expect drawn_over(tab, "#bar-3-0 .blocked") == (70, 85)
  expect drawn_over(tab, "#bar-3-0 .overdue") == (85, 110)
  expect figures(tab).canned_by == "09:10"
}

test "a tank stays out through a reload, and in its limit while the recipe is edited" {
  tab = open_with(reds_sharing_tanks(3))
  toggle_service(tab, "Tank 1")
  tab.reload()
  tab.click("Edit Red")
  for name in ["Tank 1 (out of service)", "Tank 2", "Tank 3"] {
    expect tab.is_visible("Remove: {name}")
  }

  tab.type("Recipe name", "Crimson")
  tab.click("Save recipe")
  expect saved_plan(tab).recipe_of(1).name == "Crimson"
  expect saved_plan(tab).recipe_of(1).stages == reds_sharing_tanks(3).recipe_of(1).stages

  tab.click("Plant")
  expect not tab.is_checked("In service: Tank 1") and tab.is_checked("In service: Tank 2")
  tab.click("In service: Tank 1")
  tab.click("Done")
  expect lane_of(tab, "#bar-1-1") == "Tank 1" and figures(tab).canned_by == "08:30"
  expect tab.is_visible("Every batch gets through, and no mix is held too long.")
}

test "Undo gives a vessel its pins back, but ticking it again doesn't" {
  tab = open_with(top_mixer_idle())
  freed = with_stage_in(top_mixer_idle(), 1, 0, free)
  expect figures(tab).canned_by == "09:50"

  toggle_service(tab, "Mixer 2")
  expect saved_plan(tab).batches == freed.batches
  expect lane_of(tab, "#bar-1-0") == "Mixer 1" and figures(tab).canned_by == "09:50"

  tab.click("Undo")
  expect saved_plan(tab) == top_mixer_idle() and tab.is_disabled("Undo")

  for _ in 0..2 { toggle_service(tab, "Mixer 2") }
  expect saved_plan(tab) == freed and lane_of(tab, "#bar-1-0") == "Mixer 1"
  tab.click("Undo")
  expect saved_plan(tab) == with_vessel_out(freed, "Mixer 2")
}

test "the last vessel in service for a stage has to stay, and says why" {
  tab = open_with(black_on_disperser_b())
  tab.click("Plant")
  expect tab.is_disabled("In service: Mill") and tab.is_enabled("In service: Disperser A")

  tab.click("In service: Disperser B")
  expect tab.is_disabled("In service: Disperser A") and tab.is_disabled("Remove Disperser A")
  expect tab.is_visible(
    "Disperser A has to stay, since it’s the only vessel in service that can do Black’s Premix."
  )

  tab.type("Name of Disperser B", "Spare")
  tab.press("enter")
  expect not tab.is_checked("In service: Spare")
  tab.click("Remove Spare")
  tab.click("Add a mixer")
  expect saved_plan(tab).vessel_named("Spare") is none and tab.is_checked("In service: Mixer 1")
}

test "a vessel is still out in a downloaded plan, which is turned down if it's given a pin" {
  tab = open_with(top_mixer_idle())
  toggle_service(tab, "Mixer 2")
  (plan, bars) = (saved_plan(tab), tab.bounding_boxes(css(".bar")))
  tab.click("Download the plan")
  tab.click("Examples")
  tab.click("A busy day")
  tab.click("Replace")

  text = tab.downloads()[0].body.utf8_lossy()
  (second, third) = (vessel_id(plan, "Mixer 2"), vessel_id(plan, "Mixer 3"))
  pinned = text.replace("\"route\":[{third},", "\"route\":[{second},")
  open_file(tab, "pinned.json", pinned)
  expect tab.is_visible("pinned.json isn’t a plan that this page can read.")
  expect saved_plan(tab) == Example.busy_day.plan()

  open_file(tab, "plan.json", text)
  expect saved_plan(tab) == plan and plan.is_out_of_service(second)
  expect tab.bounding_boxes(css(".bar")) == bars
}
