import test_tabs { css }
import ../fixtures/builders { add, plant }
import ../fixtures/plans { end_of_the_week, one_spoiled_of_three }
import ../fixtures/recipes { blue, pink, yellow }
import ../pages { Readings, figures, open_with, saved_plan }

with test_tabs

test "a recipe's button adds one batch after another" {
  tab = open_with(plant(mixers: 2, recipes: [pink, blue, yellow]))
  expect tab.texts(css(".recipe h3")) == ["Pink 1 h 50 min", "Blue 1 h 20 min", "Yellow 1 h 20 min"]
  tab.click("Add a batch of Pink")
  tab.click("Add a batch of Pink")
  expect figures(tab) == Readings {
    canned_by: "09:40",
    blocked: "0 min",
    late: "0 min",
    held_too_long: "None",
    stuck: "None",
  }
}

test "a full chart says why it takes no more" {
  var plan = plant(mixers: 2, recipes: [pink, blue, yellow])
  for _ in 0..40 { add(edit plan, yellow, "06:00", ["Mixer 1", "Mixer 1"]) }
  tab = open_with(plan)
  tab.click("Add a batch of Pink")
  expect tab.is_visible("The chart is full, at 40 batches.") and saved_plan(tab) == plan
}

test "a recipe's button doesn't spoil a sound batch to save a spoiled one" {
  tab = open_with(one_spoiled_of_three())
  problems = tab.texts(css(".held"))
  expect tab.texts(css(".held h3")) == ["B3 Navy is held too long after Mix"]

  tab.click("Add a batch of Orange")
  expect saved_plan(tab).batches.keys() == [1, 2, 3, 4]
  expect tab.texts(css(".held")) == problems and tab.count(css(".circle")) == 0
}

test "a recipe's button adds nothing, and says why, if it finds no harmless place" {
  tab = open_with(end_of_the_week())
  tab.click("Add a batch of Teal")
  expect saved_plan(tab) == end_of_the_week() and tab.is_disabled("Undo")
  expect tab.is_visible(
    "Nothing was added. No place was found within the week that harms no other batch."
  )
}
