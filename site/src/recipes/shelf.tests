import test_tabs { css }
import ../pages { open_with, saved_plan }
import ../rules/fixtures { green, plan_with }

with test_tabs

test "a recipe's button adds one batch after another" {
  tab = open_with(plan_with([]))
  expect tab.texts(css(".recipe h3")) == ["Red 1 h 50 min", "Blue 1 h 20 min", "Green 1 h 20 min"]
  tab.click("Add a batch of Red")
  tab.click("Add a batch of Red")
  expect tab.texts(css(".figures strong")) == ["09:40", "0 min", "0 min", "None", "None"]
}

test "a full chart says why it takes no more" {
  var plan = plan_with([])
  for _ in 0..40 { _ = plan.add_batch(green, 0) }
  tab = open_with(plan)
  tab.click("Add a batch of Red")
  expect tab.is_visible("The chart is full, at 40 batches.") and saved_plan(tab) == plan
}
