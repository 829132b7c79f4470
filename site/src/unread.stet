// Offers back any saved plan that couldn't be read.
import browser
import icons { Icon }
import json
import storage
import ./desk { plan_key }
import ./rules/examples { Example }
import ./rules/plan { Plan }

var texts = stored_texts()
live other_tabs = storage.watch(plan_key, on.outside_change: look_again())

fn look_again() { @texts = stored_texts() }

fn stored_texts() -> List<Text> {
  var found = List<Text>()
  for key in Storage.keys(:local) {
    text = Storage.get(:local, key) else continue
    is_unread = is_set_aside(key) or (key == plan_key and json.try_decode<Plan>(text) is none)
    if is_unread and not found.has(text) { found.push(text) }
  }

  found
}

// Before the slot saves over such a text, it copies it to "plan.unread", or "plan.unread.2" and so
// on.
fn is_set_aside(key: Str) -> Bool { key.starts_with("{plan_key}.unread") }

fn dismiss() {
  if desk.is_unreadable { desk.replace_unreadable() }
  for key in Storage.keys(:local).filter(is_set_aside) {
    if Storage.get(:local, key) is some(text) and @texts.has(text) {
      _ = Storage.set(:local, key, none)
    }
  }

  look_again()
}

pub view UnreadNotice() {
  if @texts.is_empty() { return }

  <div class="alert warning" role="alert">
    <p>
      if desk.is_unreadable and desk.saved_plan.is_same_as(Example.busy_day.plan()) {
        "The plan saved in this browser couldn’t be read, so this is an example."
      } else {
        "A plan that was saved in this browser couldn’t be read."
      }
      " The saved text is deleted when you dismiss this."
    </p>
    for index, text in @texts key index {
      <button class="small" on.click={Files.download(File([text], "unreadable-plan.txt"))}>
        <Icon name={icons.download}/>
        if @texts.size == 1 { "Download the text" } else { "Download text {index + 1}" }
      </button>
    }
    <button class="ghost small" on.click={dismiss()}>"Dismiss"</button>
  </div>
}
