import test_tabs { BoundingBox, BrowserTab, css, role, wait }
import ./pages { open_with }
import ./rules/plan { Plan }
import ./rules/recipe { Name }

// A plant with no recipes, whose first half are mixers. Every second vessel may be out of service.
fn plant_of(names: [Text], has_outages: Bool) -> Plan {
  var plan = Plan()
  for index in 2..names.size {
    plan.add_vessel(if index <= names.size / 2 { :mixer } else { :tank })
  }

  for index, id in plan.vessels_of(:mixer) + plan.vessels_of(:tank) {
    expect plan.rename_vessel(id, Name.of(names[index]) else panic("that isn't a name"))
    plan.set_in_service(id, not has_outages or index % 2 == 0)
  }

  plan
}

const look_alikes: List<Text> = [
  "High-speed disperser no. 1",
  "High-speed disperser no. 2",
  "Let-down tank 1",
  "Let-down tank 2",
]

test "vessels whose names begin alike have different labels" with test_tabs {
  tab = open_with(plant_of(look_alikes, each(false, true)))
  for width in [1400, 390] {
    tab.resize(width, 1200)
    for selector in [".vessel-name span", "#floor .vessel .name"] {
      labels = tab.texts(css(selector))
      expect labels.size == 4 and Set.of(labels).size == 4
    }
  }
}

// Names of up to 40 letters, which differ at the start, in the middle, at the end, or hardly at
// all.
fn awkward_names() -> List<List<Text>> {
  [
    look_alikes,
    List.filled_by(16, i => "High-speed disperser in the hall no. {i + 1}"),
    List.filled_by(
      8,
      i => "Line {["A", "B"][i % 2]} stainless {i / 2 % 2} jacketed mixer {["east", "west"][i / 4]}",
    ),
    List.filled_by(6, i => "{"W".repeat(7 * i)}M{"W".repeat(39 - 7 * i)}"),
    List.filled_by(4, i => "m".repeat(37 + i)),
    [
      "Tank",
      "Tank for white primer, north side",
      "Tank for white primer, north side 2",
      "🎨".repeat(40),
    ],
  ]
}

fn unspaced(text: Str) -> Text { text.replace(" ", "").replace("\n", "") }

fn none_overlap(boxes: [BoundingBox]) -> Bool {
  every later in 0..boxes.size {
    every earlier in 0..later { not boxes[earlier].overlaps(boxes[later]) }
  }
}

test "any vessels' labels differ, keep apart, and are whole or else marked" with test_tabs {
  set_time_limit(120s)
  names = awkward_names()[each(0..awkward_names().size)]
  tab = open_with(plant_of(names, true))
  for width in [1400, 390] {
    tab.resize(width, 1600)
    for selector in [".vessel-name span", "#floor .vessel .name"] {
      labels = tab.texts(css(selector)).map(unspaced)
      expect Set.of(labels).size == names.size
      cut = names.filter(name => not labels.has(unspaced(name)))
      expect labels.count(label => label.contains("…")) == cut.size
      for name in cut { expect tab.count(css("{selector}[data-tip='{name}']")) == 1 }
    }

    expect none_overlap(tab.bounding_boxes(css("#floor .name, #floor .caption")))
    expect not tab.overflows_horizontally(css(".vessel-name, .vessel-name span"))
    lanes = tab.bounding_boxes(css(".vessel-name"))
    for index, label in tab.bounding_boxes(css(".vessel-name div")) {
      expect lanes[index].y <= label.y and label.height <= lanes[index].height
    }
  }
}

test "a label that gives a vessel's place counts the lanes from the top" with test_tabs {
  tab = open_with(plant_of(List.filled_by(4, i => "m".repeat(37 + i)), false))
  for selector in [".vessel-name span", "#floor .vessel .name"] {
    expect tab.texts(css(selector)).map(label => Text(label.first_bytes(2)))
      == ["#1", "#2", "#3", "#4"]
  }
}

test "a name is whole where it fits, and otherwise pointing at it gives the rest" with test_tabs {
  tab = open_with(plant_of(look_alikes, false))
  for selector in [".vessel-name span", "#floor .vessel .name"] {
    expect tab.texts(css(selector)).map(unspaced) == look_alikes.map(unspaced)
    expect tab.count(css("{selector}[data-tip]")) == 0
  }

  name = "The old stainless tank by the north gate".upper_ascii()
  tab.click("Plant")
  tab.type("Name of Let-down tank 2", name)
  tab.click("Done")
  for selector in [".vessel-name [data-tip]", "#floor [data-tip]"] {
    expect unspaced(tab.texts(css(selector))[0]).starts_with("THEOLD")
    tab.hover(css(selector))
    wait(1s)
    expect tab.texts(role(:tooltip)) == [name]
    tab.hover(css("h1"))
    tab.tap(css(selector))
    expect tab.has_text(css(".toast"), name)
    tab.click("Dismiss")
    wait(1s)
  }
}
