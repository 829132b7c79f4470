import test_tabs { BrowserTab, css }
import ./pages { open_with }
import ./rules/plan { Plan }
import ./rules/recipe { Name }

// A plant with no recipes, whose first half are mixers. Every second vessel may be out of service.
fn plant_of(names: [Text], has_outages: Bool) -> Plan {
  var plan = Plan()
  for index in 2..names.size {
    plan.add_vessel(if index <= names.size / 2 { :mixer } else { :tank })
  }

  for index, id in plan.vessels_of(:mixer) + plan.vessels_of(:tank) {
    expect plan.rename_vessel(id, Name.of(names[index]) else panic("that isn't a name"))
    plan.set_in_service(id, not has_outages or index % 2 == 0)
  }

  plan
}

const look_alikes: List<Text> = [
  "High-speed disperser no. 1",
  "High-speed disperser no. 2",
  "Let-down tank 1",
  "Let-down tank 2",
]

test "vessels whose names begin alike have different labels" with test_tabs {
  tab = open_with(plant_of(look_alikes, each(false, true)))
  for width in [1400, 390] {
    tab.resize(width, 1200)
    for selector in [".vessel-name span", "#floor .vessel .name"] {
      labels = tab.texts(css(selector))
      expect labels.size == 4 and Set.of(labels).size == 4
    }
  }
}
