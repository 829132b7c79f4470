import test_tabs { css }
import ./pages { lane_of, open_with, saved_plan }
import ./rules/choices { black_on_disperser_b }
import ./rules/fixtures { queue_for_the_tank }

with test_tabs

test "the chart's lanes follow the plant" {
  tab = open_with(queue_for_the_tank())
  tab.click("Plant")
  expect tab.is_disabled("Remove Tank 1")
  tab.click("Add a tank")
  tab.type("Name of Mixer 1", "Cowles")
  tab.click("Remove Mixer 2")
  tab.type("Transfer pumps", "2")
  tab.click("Done")
  expect tab.texts(css(".lane-names li"))
    == ["Cowles", "Tank 1", "Tank 2", "Pump 1", "Pump 2", "Not started"]
  expect lane_of(tab, "#bar-2-0") == "Cowles" and saved_plan(tab).is_first_free(2, 0)
}

test "a blank or repeated name is turned down" {
  tab = open_with(queue_for_the_tank())
  tab.click("Plant")
  for (name, reason) in [
    (" ", "A vessel needs a name."),
    ("tank 1", "Another vessel is called tank 1."),
  ] {
    tab.type("Name of Mixer 1", name)
    tab.press("enter")
    expect tab.is_visible(reason) and tab.value("Name of Mixer 1") == "Mixer 1"
  }
}

test "a vessel stays while a stage needs it, and one that's added doesn't join a limit" {
  tab = open_with(black_on_disperser_b())
  tab.click("Plant")
  expect tab.is_disabled("Remove Mill") and tab.is_enabled("Remove Disperser A")
  expect tab.is_visible("Mill has to stay, since only it can do Black’s Grind.")
  expect tab.is_visible("Tank 1 has to stay, since only it can do Black’s Rest.")

  tab.click("Remove Disperser B")
  expect saved_plan(tab).is_first_free(1, 0) and lane_of(tab, "#bar-1-0") == "Disperser A"
  expect tab.is_disabled("Remove Disperser A")

  tab.click("Add a mixer")
  tab.click("Done")
  tab.click("B1 Premix")
  expect tab.texts(css(".stop option"))
    == ["First free", "Disperser A", "First free", "Mill", "First free", "Tank 1"]

  for _ in 0..2 { tab.click("Undo") }
  expect saved_plan(tab) == black_on_disperser_b()
}
