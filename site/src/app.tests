import test_tabs { css, open_tab }

with test_tabs

test "the page opens on a busy day" {
  tab = open_tab("/")
  expect tab.texts(css(".lane-names li"))
    == ["Mixer 1", "Mixer 2", "Mixer 3", "Tank 1", "Tank 2", "Pump 1", "Not started"]
  expect tab.texts(css(".figures strong"))
    == ["Never", "2 h 25 min + ∞", "15 min", "2 batches", "2 batches"]
  expect tab.texts(css(".stalled")) == ["waits for B7", "waits for B6"]
}

test "the help gives the rules" {
  tab = open_tab("/")
  tab.click("Help")
  expect tab.has_text(css("dialog"), "No vessel holds two batches")
  tab.click("Close")
  expect tab.count(css("dialog")) == 0
}
