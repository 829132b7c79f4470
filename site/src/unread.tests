import test_tabs { BrowserTab, css, open_blank_tab, open_tab, role, wait }
import ./pages { saved_plan }

with test_tabs

fn open_damaged(text: Str) -> BrowserTab {
  tab = open_blank_tab()
  tab.store(:local, "plan", text)
  tab.visit("/")
  tab
}

// Takes each download that's offered.
fn offered(tab: BrowserTab) -> List<List<u8>> {
  taken = tab.downloads().size
  for label in tab.texts(css(".alert button:not(.ghost)")) { tab.click(label) }
  wait(2s)
  tab.downloads()[taken..].map(file => file.body)
}

test "an unreadable save is offered byte for byte, through edits and reloads, until it's dismissed" {
  set_time_limit(120s)
  text = each("[oops", "", "\u{feff} \"é\\🎨\r\n\0\n", `{"vessels":[]}`)
  tab = open_damaged(text)
  expect tab.has_text(role(:alert), "couldn’t be read")
  expect tab.has_text(css(".alert"), "so this is an example") and offered(tab) == [text.bytes]

  tab.click("Add a batch of Ochre epoxy")
  expect not tab.has_text(css(".alert"), "so this is an example") and offered(tab) == [text.bytes]
  tab.reload()
  expect offered(tab) == [text.bytes]

  tab.click("Dismiss")
  expect tab.count(css(".alert")) == 0
  tab.reload()
  expect tab.count(css(".alert")) == 0 and saved_plan(tab).batches.size == 8
}

test "an offer that's dismissed before any edit doesn't come back, unless a save is damaged again" {
  tab = open_damaged("[oops")
  tab.click("Dismiss")
  tab.reload()
  expect tab.count(css(".alert")) == 0
  tab.click("Remove all batches")
  tab.reload()
  expect tab.count(css(".alert")) == 0

  tab.store(:local, "plan", "[oops")
  expect offered(tab) == ["[oops".bytes]

  // An open page keeps the plan that it had.
  expect tab.count(css(".bar")) == 0 and not tab.has_text(css(".alert"), "so this is an example")
}

test "a second unreadable save doesn't push out the first" {
  set_time_limit(120s)
  tab = open_tab("/")
  damaged = List.filled_by(12, i => "[{i}")
  for text in damaged {
    tab.store(:local, "plan", text)
    tab.click("Add a batch of Ochre epoxy")
  }

  tab.reload()
  expect offered(tab).sorted() == damaged.map(text => text.into_bytes()).sorted()
  tab.click("Dismiss")
  expect tab.stored_keys(:local) == ["plan"]
}

test "a dismissal reaches every tab, and ends no preview" {
  tabs = [open_damaged("[oops"), open_tab("/")]
  for tab in tabs { tab.click("Preview one more tank") }
  tabs[0].click("Dismiss")
  wait(1s)
  for tab in tabs {
    expect tab.count(css(".alert")) == 0 and tab.count(css("#preview")) == 1
  }
}

test "dismissing a text that's too large to be set aside lets the plan be saved again" {
  set_time_limit(120s)
  tab = open_damaged("x".repeat(3_000_000))
  tab.resize(1400, 1200)
  _ = tab.bounding_box(css("#chart"))
  tab.click("Remove all batches")
  expect tab.stored(:local, "plan")?.size == 3_000_000
  expect offered(tab).map(bytes => bytes.size) == [3_000_000]

  tab.click(css(".alert button", text: "Dismiss"))
  expect tab.count(css(".alert")) == 0 and saved_plan(tab).batches.is_empty()
}
