// Work that isn't in the saved plan yet mustn't go without a question.
import test_tabs { BrowserTab, css }
import ./fixtures/plans { queue_for_the_tank }
import ./pages { open_with }

with test_tabs

type Work = nothing | name | paint | number | mistyped_hold_limit | stages | move_in_a_preview

fn begin(tab: BrowserTab, work: Work) {
  tab.click(if work == :move_in_a_preview { "Preview one more tank" } else { "Edit Pink" })
  match work {
    :nothing => {}
    :name => tab.type("Recipe name", "Crimson")
    :paint => tab.click("Rose")
    :number => tab.type("Stage 2 work", "75")
    :mistyped_hold_limit => tab.type("Stage 2 keeps for", "2h")
    :stages => tab.click("Add a stage")
    :move_in_a_preview => tab.press_in("B3 Mix", "right")
  }
}

test "the browser asks before a reload just if there's unsaved work" {
  set_time_limit(120s)
  tab = open_with(queue_for_the_tank())
  for work in Work.all {
    asked_before = tab.browser_messages().size
    begin(tab, work)
    tab.reload()
    expect tab.browser_messages()[asked_before..].has("Leave site?") == (work != :nothing)
  }
}

test "Escape only closes what has no unsaved work" {
  set_time_limit(120s)
  tab = open_with(queue_for_the_tank())
  for work in Work.all {
    begin(tab, work)
    tab.press("escape")
    expect (tab.count(css(".editor, #preview")) == 0) == (work == :nothing)
    tab.reload()
  }
}

test "nothing is asked once the work has been saved or given up" {
  set_time_limit(120s)
  tab = open_with(queue_for_the_tank())
  for (work, button) in [
    (Work.name, "Cancel"),
    (Work.name, "Save recipe"),
    (Work.move_in_a_preview, "Discard"),
    (Work.move_in_a_preview, "Keep the tank"),
  ] {
    begin(tab, work)
    tab.click(button)
    tab.reload()
    expect tab.browser_messages().is_empty()
  }
}
