import test_tabs { css, open_tab, role }

with test_tabs

test "a change can be undone and redone, and outlasts a reload" {
  tab = open_tab("/")
  expect tab.is_disabled("Undo")
  tab.click("Plan")
  tab.click("Remove all batches")
  expect tab.count(css(".bar")) == 0
  tab.click("Undo")
  expect tab.count(css(".bar")) == 15
  tab.click("Redo")
  tab.reload()
  expect tab.count(css(".bar")) == 0
}

test "an example only replaces someone's own plan once they agree" {
  tab = open_tab("/")
  tab.click("Examples")
  tab.click("Two vessels try to trade")
  expect tab.count(css(".bar")) == 2

  tab.click("Plan")
  tab.click("Remove all batches")
  for (answer, bars) in [("Cancel", 0), ("Replace", 15)] {
    tab.click("Examples")
    tab.click("A busy day")
    tab.click(answer)
    expect tab.count(css(".bar")) == bars
  }
}

test "Undo can't erase what another tab has saved" {
  tab = open_tab("/")
  other = open_tab("/")
  tab.click("Examples")
  tab.click("Two vessels try to trade")
  other.click("Plan")
  other.click("Remove all batches")
  expect tab.count(css(".bar")) == 0 and tab.is_disabled("Undo")
}

test "a damaged save is reported" {
  tab = open_tab("/")
  tab.store(:local, "plan", "[")
  tab.reload()
  expect tab.has_text(role(:alert), "couldn’t be read")
}
