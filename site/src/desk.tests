import json
import test_tabs { BrowserTab, css, open_tab, wait }
import ./fixtures/builders { add, free, plant, vessel_id }
import ./fixtures/plans { black_on_disperser_b, queue_for_the_tank }
import ./fixtures/recipes { red }
import ./pages { figures, open_file, open_with }
import ./rules/recipe { Name }

with test_tabs

test "a change can be undone and redone, and outlasts a reload" {
  tab = open_tab("/")
  expect tab.is_disabled("Undo")
  tab.click("Remove all batches")
  expect tab.count(css(".bar")) == 0
  tab.click("Undo")
  expect tab.count(css(".bar")) == 15
  tab.click("Redo")
  tab.reload()
  expect tab.count(css(".bar")) == 0
}

test "an example only replaces someone's own plan once they agree" {
  tab = open_tab("/")
  tab.click("Examples")
  tab.click("Two vessels try to trade")
  expect tab.count(css(".bar")) == 2

  tab.click("Remove all batches")
  for (answer, bars) in [("Cancel", 0), ("Replace", 15)] {
    tab.click("Examples")
    tab.click("A busy day")
    tab.click(answer)
    expect tab.count(css(".bar")) == bars
  }
}

test "Undo can't erase what another tab has saved" {
  tab = open_tab("/")
  other = open_tab("/")
  tab.click("Examples")
  tab.click("Two vessels try to trade")
  other.click("Remove all batches")
  expect tab.count(css(".bar")) == 0 and tab.is_disabled("Undo")
}

test "a downloaded plan opens again, and any other file is turned down" {
  tab = open_tab("/")
  tab.click("Add a batch of Ochre epoxy")
  file = download(tab)

  other = open_tab("/", browser: "laptop")
  open_file(other, "notes.json", "[]")
  expect other.is_visible("notes.json isn’t a plan that this page can read.")
  open_file(other, "plan.json", file)
  expect other.stored(:local, "plan") == tab.stored(:local, "plan") and other.is_visible("B8 Warm")
}

test "a file with two vessels of one name is turned down" {
  tab = open_tab("/")
  text = json.encode(queue_for_the_tank()).replace("Mixer 2", "Mixer 1")
  open_file(tab, "twins.json", text)
  expect tab.stored(:local, "plan") is none
  expect tab.is_visible("twins.json has more than one vessel called Mixer 1.")
}

test "a file may have just the vessel names that a rename would accept" {
  tab = open_tab("/")
  for index, name in ["Cowles", "Mixer 12", "mixer 2", "MIXER 1", " Tank 1 ", " "] {
    var renamed = queue_for_the_tank()
    second = vessel_id(renamed, "Mixer 2")
    is_accepted = Name.of(name) is some(valid) and renamed.rename_vessel(second, valid)

    text = json.encode(queue_for_the_tank()).replace("Mixer 2", name)
    open_file(tab, "{index}.json", text)
    expect (name, tab.is_visible("Edit Pink")) == (name, is_accepted)
    if is_accepted { tab.click("Undo") }
  }
}

test "a file that breaks a limit, or has an empty or unsuitable one, is turned down" {
  tab = open_tab("/")
  text = json.encode(black_on_disperser_b())
  for index, (right, wrong) in [
    ("[3,4,2]", "[3,1,2]"), ("[4]", "[]"), ("[4]", "[4,2]"), ("[4]", "[4,9]"),
  ] {
    open_file(tab, "{index}.json", text.replace(right, wrong))
    expect tab.is_visible("{index}.json isn’t a plan that this page can read.")
    tab.click("Dismiss")
    wait(1s)
  }

  expect tab.stored(:local, "plan") is none
  open_file(tab, "black.json", text)
  expect tab.stored(:local, "plan") == text
}

// A plan's file, with its first two vessels, recipes or batches swapped.
fn swapped(text: Str, part: Str) -> Text {
  var file = json.try_decode<json.Tree>(text) else panic("that isn't JSON")
  _ = file.edit_at([part], entries => if edit entries is :list(items) { items.swap(0, 1) })
  json.encode(file)
}

fn download(tab: BrowserTab) -> Text {
  tab.click("Download the plan")
  tab.downloads()[0].body.utf8_lossy()
}

fn replace_with(tab: BrowserTab, file: Str) {
  open_file(tab, "plan.json", file)
  tab.click("Replace")
}

// The top lane, the time that vessels are blocked, and the late starts.
fn top_lane_and_waits(tab: BrowserTab) -> List<Text> {
  [tab.texts(css(".vessel-name"))[0], figures(tab).blocked, figures(tab).late]
}

test "a file that only has its vessels in another order replaces the plan, in one step" {
  // Tank 1 is listed after both mixers.
  var mine = plant(mixers: 2, tanks: 2)
  mine.remove_vessel(vessel_id(mine, "Tank 1"))
  _ = mine.rename_vessel(vessel_id(mine, "Tank 2"), "Tank 1")
  add(edit mine, red, "06:00", [free, free])
  add(edit mine, red, "06:00", ["Mixer 1", "Tank 1"])
  tab = open_with(mine)
  expect top_lane_and_waits(tab) == ["Mixer 1", "40 min", "40 min"]

  file = swapped(download(tab), "vessels")
  replace_with(tab, file)
  expect top_lane_and_waits(tab) == ["Mixer 2", "1 h 20 min", "0 min"]
  tab.click("Undo")
  expect top_lane_and_waits(tab) == ["Mixer 1", "40 min", "40 min"] and tab.is_disabled("Undo")
  tab.click("Redo")
  expect top_lane_and_waits(tab) == ["Mixer 2", "1 h 20 min", "0 min"]
  tab.reload()
  expect top_lane_and_waits(tab) == ["Mixer 2", "1 h 20 min", "0 min"]
  expect tab.stored(:local, "plan") == file
}

test "after Replace, the plan that's saved is exactly the file's" {
  tab = open_with(queue_for_the_tank())
  file = swapped(download(tab), each("vessels", "recipes", "batches"))
  replace_with(tab, file)
  expect tab.stored(:local, "plan") == file
  tab.click("Undo")
  expect tab.stored(:local, "plan") == json.encode(queue_for_the_tank())
}

test "Replace saves a file that has the plan that's shown, if that couldn't be saved before" {
  tab = open_with(queue_for_the_tank())
  tab.set_storage_full(true)
  tab.click("Add a batch of Blue")
  file = download(tab)
  expect tab.stored(:local, "plan") != file

  tab.set_storage_full(false)
  replace_with(tab, file)
  expect tab.stored(:local, "plan") == file
}

test "another tab's reordering is a change like any other" {
  tab = open_tab("/")
  tab.click("Preview one more tank")
  tab.store(:local, "plan", swapped(json.encode(Example.busy_day.plan()), "recipes"))
  expect tab.count(css("#preview")) == 0 and tab.texts(css(".recipe h3"))[0].starts_with("Cobalt")

  // It's no longer an example, so it isn't replaced without a question.
  tab.click("Examples")
  tab.click("Two vessels try to trade")
  expect tab.is_visible("Replace your plan?")
}
