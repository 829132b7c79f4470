import json
import random { Rng }
import test_tabs { BrowserTab, css, open_tab, role }
import ../fixtures/builders {
  free, plant, recipe_id, route_of, vessel_id, with_batches, with_vessel_out,
}
import ../fixtures/plans { black_on_disperser_b, queue_for_the_tank }
import ../fixtures/recipes { blue, pink, red, yellow }
import ../pages { drawn_over, figures, lane_of, open_with, saved_plan }
import ../rules/examples { Example }
import ../rules/plan { Plan }

with test_tabs

fn alerts(tab: BrowserTab) -> List<Text> { tab.texts(css("dialog [role=alert]")) }

test "a new recipe's batch is drawn as it was typed" {
  tab = open_with(plant(mixers: 2, recipes: [pink, blue, yellow]))
  tab.click("New recipe")
  tab.type("Recipe name", " Varnish ")
  tab.click("Add a stage")
  tab.click("Remove stage 1")
  tab.type("Stage 1 work", "25")
  tab.type("Stage 1 pump out", "5")
  tab.type("Stage 2 name", "Filter")
  tab.click("Save recipe")
  tab.click("Add a batch of Varnish")
  expect drawn_over(tab, "#bar-1-0") == (0, 30) and lane_of(tab, "#bar-1-0") == "Tank 1"
  expect drawn_over(tab, "#bar-1-1") == (25, 105) and lane_of(tab, "#bar-1-1") == "Mixer 1"
}

test "a longer hold limit clears the flags that it covers" {
  tab = open_with(queue_for_the_tank())
  tab.click("Edit Pink")
  tab.type("Stage 1 keeps for", "40")
  tab.click("Save recipe")
  expect tab.texts(css(".held h3")) == ["B2 Pink is held too long after Mix"]
}

test "batches keep their vessels when stages are reordered" {
  tab = open_with(queue_for_the_tank())
  tab.click("Edit Pink")
  tab.focus("Move Mix")
  for key in ["space", "down", "space"] { tab.press(key) }
  tab.click("Save recipe")
  expect saved_plan(tab).batch(2).route == queue_for_the_tank().batch(2).route.reversed()
}

test "a half-filled recipe isn't saved, and Cancel forgets it" {
  tab = open_with(queue_for_the_tank())
  for (field, text) in [
    ("Stage 1 work", ""), ("Stage 2 pump out", "0"), ("Stage 1 keeps for", "soon"),
  ] {
    tab.click("Edit Pink")
    tab.type(field, text)
    tab.click("Save recipe")
    tab.click("Cancel")
  }

  tab.click("Edit Pink")
  tab.type("Recipe name", "  ")
  tab.click("Save recipe")
  expect tab.has_text(role(:alert), "need a name")
  expect saved_plan(tab) == queue_for_the_tank()
}

test "deleting a recipe takes its batches, and can be undone" {
  tab = open_with(queue_for_the_tank())
  tab.click("B2 Mix")
  tab.click("Edit Pink")
  tab.click("Delete recipe and its 3 batches")
  expect tab.count(css(".bar")) == 0 and tab.count(css(".recipe")) == 2
  tab.click("Undo")
  expect saved_plan(tab) == queue_for_the_tank()
}

test "a mistyped hold limit isn't saved as no limit" {
  tab = open_with(queue_for_the_tank())
  tab.click("Edit Pink")
  tab.type("Stage 1 keeps for", "25 min")
  tab.click("Sky")
  tab.click("Save recipe")
  expect tab.count(css(".held")) == 2
  expect tab.has_text(css("dialog [role=alert]"), "Stage 1 has to keep for 0 to 10,080 minutes")
}

test "text that's no number of minutes stops the save, whatever is pressed in between" {
  set_time_limit(120s)
  tab = open_with(queue_for_the_tank())
  for field in ["work", "keeps for", "pump out"] {
    for text in ["2h", "1,5", "-5", "10081"] {
      for button in ["Rose", "Remove stage 2"] {
        tab.click("Edit Pink")
        tab.type("Stage 1 {field}", text)
        tab.click(button)
        tab.click("Save recipe")
        expect saved_plan(tab).recipe_of(1) == queue_for_the_tank().recipe_of(1)
        tab.click("Cancel")
      }
    }
  }
}

test "a hold limit is saved as it was typed, and only a blank one is none" {
  tab = open_with(queue_for_the_tank())
  cases: List<(Text, Int?)> = [("0", 0), ("", none), (" 45 ", 45), ("10,080", 10_080), (" ", none)]
  for (text, minutes) in cases {
    tab.click("Edit Pink")
    tab.type("Stage 1 keeps for", text)
    tab.click("Save recipe")
    expect saved_plan(tab).recipe_of(1).stages[0].hold_limit == minutes
  }
}

test "an editor that was left open doesn't overwrite another tab's new recipe" {
  tab = open_with(queue_for_the_tank())
  tab.click("Edit Yellow")

  // Varnish gets the id that Yellow had.
  other = open_tab("/")
  other.click("Edit Yellow")
  other.click("Delete recipe")
  other.click("New recipe")
  other.type("Recipe name", "Varnish")
  other.click("Save recipe")

  warnings = alerts(tab)
  tab.click("Save recipe")
  expect saved_plan(tab).recipes.values().map(it => "{it.name}")
    == ["Pink", "Blue", "Varnish", "Yellow"]
  expect warnings
    == ["Another tab has changed or deleted this recipe, so yours will be saved as a new one."]
}

// What another tab can do while Pink is open in this one.
type Meanwhile = revises_pink | deletes_pink | replaces_plan | deletes_blue | moves_a_batch

fn plan_after(meanwhile: Meanwhile) -> Plan {
  var theirs = queue_for_the_tank()
  var turned = copy pink
  turned.stages.reverse()
  match meanwhile {
    :revises_pink => theirs.revise_recipe(recipe_id(theirs, pink), turned, [1, 0])
    :deletes_pink => theirs.remove_recipe(recipe_id(theirs, pink))
    :replaces_plan => theirs = Example.busy_day.plan()
    :deletes_blue => theirs.remove_recipe(recipe_id(theirs, blue))
    :moves_a_batch => theirs.set_due(1, 300)
  }

  theirs
}

test "a save keeps both tabs' work, whatever the other has done meanwhile" {
  meanwhile = Meanwhile.all[each(0..Meanwhile.all.size)]
  theirs = plan_after(meanwhile)
  is_pink_untouched = meanwhile is :deletes_blue | :moves_a_batch

  tab = open_with(queue_for_the_tank())
  tab.click("Edit Pink")
  tab.type("Recipe name", "Mine")
  tab.store(:local, "plan", json.encode(theirs))
  can_delete = tab.count(css("dialog .delete")) == 1
  tab.click("Save recipe")

  saved = saved_plan(tab)
  expect saved.recipes.values().filter(it => it.name != "Mine")
    == theirs.recipes.values().filter(it => not (is_pink_untouched and it.name == "Pink"))
  expect saved.recipes.count((_, it) => it.name == "Mine") == 1
  expect saved.batches == theirs.batches and can_delete == is_pink_untouched
}

test "Escape only throws a typed recipe away once its writer agrees" {
  tab = open_with(queue_for_the_tank())
  tab.click("New recipe")
  tab.type("Recipe name", "Varnish")
  tab.press("escape")
  tab.click("Keep editing")

  // Every second press turns the question down.
  for _ in 0..4 { tab.press("escape") }
  expect tab.value("Recipe name") == "Varnish"

  tab.press("escape")
  tab.click("Discard")
  expect tab.count(css("dialog")) == 0 and saved_plan(tab) == queue_for_the_tank()
}

fn allow(tab: BrowserTab, stage: Int, vessel: Str) {
  tab.type("Stage {stage} limited to", vessel)
  tab.click(role(:option, vessel))
}

// The vessels that each stage of the first recipe is limited to, as it's saved.
fn limits(tab: BrowserTab) -> List<List<Text>?> {
  plan = saved_plan(tab)
  plan.recipes.values()[0].stages
    .map(stage => stage.limited_to.map(ids => ids.map(id => "{plan.vessel(id).name}")))
}

test "a limit is lifted and set, and a stage that it shuts out becomes first free in one step" {
  tab = open_with(black_on_disperser_b())
  tab.click("Edit Black")
  tab.click("Remove: Mill")
  tab.click("Save recipe")
  expect limits(tab)[1] is none and route_of(saved_plan(tab), 1)[1] == "Mill"

  tab.click("B1 Grind")
  tab.type("Vessel for Grind", "First free")
  expect lane_of(tab, "#bar-1-1") == "Disperser B" and figures(tab).canned_by == "08:30"

  before = saved_plan(tab)
  tab.click("Edit Black")
  allow(tab, 1, "Mill")
  for name in ["Disperser A", "Disperser B"] { tab.click("Remove: {name}") }
  tab.click("Save recipe")
  expect limits(tab)[0] == some(["Mill"]) and saved_plan(tab).is_first_free(1, 0)
  expect ["#bar-1-0", "#bar-1-1"].map(bar => lane_of(tab, bar)) == ["Mill", "Mill"]
  expect figures(tab).canned_by == "08:30"

  tab.click("Undo")
  expect saved_plan(tab) == before
}

test "a limit survives renaming and reordering, but not a change of kind" {
  tab = open_with(black_on_disperser_b())
  tab.click("Plant")
  tab.type("Name of Mill", "Bead mill")
  tab.click("Done")
  tab.click("Edit Black")
  tab.type("Stage 2 name", "Mill it")
  tab.focus("Move Premix")
  for key in ["space", "down", "space"] { tab.press(key) }
  tab.click("Save recipe")
  expect limits(tab) == [some(["Bead mill"]), some(["Disperser A", "Disperser B"]), none]
  expect route_of(saved_plan(tab), 1) == ["Bead mill", "Disperser B", "Tank 1"]

  tab.click("Edit Black")
  tab.type("Stage 1 vessel", "Tank")
  tab.click("Save recipe")
  expect limits(tab) == [none, some(["Disperser A", "Disperser B"]), none]
  expect route_of(saved_plan(tab), 1) == [free, "Disperser B", "Tank 1"]
}

test "a limit to a vessel that another tab removes is neither saved nor silently lifted" {
  tab = open_with(queue_for_the_tank())
  tab.click("Edit Pink")
  allow(tab, 1, "Mixer 2")

  // The new tank gets the id that Mixer 2 had.
  var theirs = queue_for_the_tank()
  theirs.remove_vessel(vessel_id(theirs, "Mixer 2"))
  theirs.add_vessel(:tank)
  tab.store(:local, "plan", json.encode(theirs))
  tab.click("Save recipe")
  expect tab.has_text(css("dialog [role=alert]"), "Stage 1 is limited to a vessel that another tab")
  expect saved_plan(tab) == theirs

  tab.click("Remove: Removed vessel")
  tab.click("Save recipe")
  expect tab.count(css("dialog")) == 0
}

test "a limit that names a vessel twice shows it once" {
  tab = open_with(json.decode<Plan>(json.encode(black_on_disperser_b()).replace("[4]", "[4,4]")))
  tab.click("Edit Black")
  tab.click("Remove: Mill")
  tab.click("Save recipe")
  expect limits(tab)[1] is none
}

test "a stage that's added to a batch is first free, and one that's removed leaves the chart" {
  tab = open_with(black_on_disperser_b())
  tab.click("B1 Rest")
  tab.click("Edit Black")
  tab.click("Add a stage")
  tab.type("Stage 4 name", "Tint")
  tab.click("Save recipe")
  expect saved_plan(tab).is_first_free(1, 3) and lane_of(tab, "#bar-1-3") == "Disperser A"

  tab.click("Undo")
  expect saved_plan(tab) == black_on_disperser_b() and tab.count(css(".bar")) == 3
}

test "a vessel that's out of service is offered and marked, but can't be a stage's only one" {
  tab = open_with(with_vessel_out(black_on_disperser_b(), "Disperser B"))
  before = saved_plan(tab)
  tab.click("Edit Black")
  allow(tab, 2, "Disperser B (out of service)")
  tab.click("Remove: Mill")
  tab.click("Save recipe")
  expect alerts(tab) == [
    "Every vessel that could do stage 2 is out of service. Give it another, or put one back in Plant.",
  ]
  expect saved_plan(tab) == before

  allow(tab, 2, "Mill")
  tab.click("Save recipe")
  expect limits(tab) == [some(["Disperser A", "Disperser B"]), some(["Disperser B", "Mill"]), none]
}

test "a stage isn't saved if another tab has taken out the last vessel of its kind" {
  tab = open_with(Plan())
  tab.click("New recipe")
  tab.type("Recipe name", "Varnish")

  theirs = with_vessel_out(Plan(), "Tank 1")
  tab.store(:local, "plan", json.encode(theirs))
  tab.click("Save recipe")
  expect tab.has_text(css("dialog [role=alert]"), "could do stage 2 is out of service")
  expect saved_plan(tab) == theirs

  tab.type("Stage 2 vessel", "Mixer")
  tab.click("Save recipe")
  expect saved_plan(tab).recipes.size == 1
}

fn red_on_the_first_of_two_tanks() -> Plan {
  with_batches(plant(tanks: 2), [(red, "06:00", ["Mixer 1", "Tank 1"])])
}

test "a vessel's name that's typed and not picked is saved as the limit, in one step" {
  plan = red_on_the_first_of_two_tanks()
  tab = open_with(plan)
  tab.click("Edit Red")
  tab.type("Stage 2 limited to", "tank 2")
  tab.click("Save recipe")
  expect limits(tab)[1] == some(["Tank 2"])
  expect saved_plan(tab).is_first_free(1, 1) and lane_of(tab, "#bar-1-1") == "Tank 2"
  expect figures(tab).canned_by == "07:50"

  tab.click("Undo")
  expect saved_plan(tab) == plan and tab.is_disabled("Undo")
}

test "any other text in a limit stops the save, until the box is emptied" {
  text = each("Tank", "Mixer 1")
  plan = red_on_the_first_of_two_tanks()
  tab = open_with(plan)
  tab.click("Edit Red")
  tab.type("Stage 2 work", "45")
  tab.type("Stage 2 limited to", text)
  tab.click("Save recipe")
  expect alerts(tab) == [
    "Stage 2 has “{text}” in “Limited to”, which isn’t the name of a tank. Pick from the list, or empty the box.",
  ]
  expect saved_plan(tab) == plan

  tab.type("Stage 2 limited to", "")
  tab.click("Save recipe")
  rest = saved_plan(tab).recipe_of(1).stages[1]
  expect tab.count(css("dialog")) == 0 and rest.work == 45 and rest.limited_to is none
}

test "a refused recipe's message follows each correction, with no further click on Save" {
  plan = with_vessel_out(plant(tanks: 2, recipes: [red]), "Tank 2")
  tab = open_with(plan)
  tab.click("Edit Red")
  tab.type("Recipe name", "  ")
  tab.type("Stage 1 keeps for", "2h")
  tab.type("Stage 1 limited to", "Vat")
  tab.type("Stage 2 limited to", "Tank")
  tab.click("Save recipe")
  expect alerts(tab) == [
    "Stage 1 has “Vat” in “Limited to”, which isn’t the name of a mixer."
      + " Stage 2 has “Tank” in “Limited to”, which isn’t the name of a tank."
      + " Pick from the list, or empty the box.",
  ]

  tab.type("Stage 1 limited to", "")
  tab.type("Stage 2 limited to", "Tank 2")
  expect alerts(tab) == [
    "Every vessel that could do stage 2 is out of service. Give it another, or put one back in Plant.",
  ]

  tab.type("Stage 2 limited to", "")
  expect alerts(tab)
    == ["Stage 1 has to keep for 0 to 10,080 minutes. Enter just the number, or leave it blank."]

  tab.type("Stage 1 keeps for", "15")
  expect alerts(tab) == ["The recipe and each of its stages need a name."]

  tab.type("Recipe name", "Red")
  expect alerts(tab) == []
  tab.click("Save recipe")
  expect tab.count(css("dialog")) == 0 and tab.is_disabled("Undo") and saved_plan(tab) == plan
}

// Types, picks, unpicks or changes something else in one of the editor's two stages.
fn fiddle(tab: BrowserTab, edit rng: Rng) {
  number = 1 + rng.below(2)
  box = "Stage {number} limited to"
  texts = ["", "  ", "Mixer 1", " mixer 2", "Tank 1", "TANK 2  ", "Tank 3", "Tank", "Tank 22", "2"]
  tab.type(box, texts[rng.below(texts.size)])
  match rng.below(6) {
    0 | 1 => if tab.texts(css("[role=option]")).first() is some(name) {
      tab.click(role(:option, name))
    }
    2 => tab.type("Stage {number} vessel", ["Mixer", "Tank"][rng.below(2)])
    3 => for key in ["space", "down", "space"] {
      tab.press_in(css(".stages > :first-child [aria-label^=Move]"), key)
    }
    4 => {
      unpick = css("[aria-label='Stage {number}'] .chip:first-of-type .chip-remove")
      if tab.count(unpick) > 0 { tab.click(unpick) }
    }
    else => {}
  }

  tab.focus("Recipe name")
}

fn vessel_in_chip(chip: Text) -> Text {
  chip.replace("×", "").replace("(out of service)", "").trim().lower_ascii()
}

test "the limits that are saved are those that the editor shows, or else it says what's wrong" {
  set_time_limit(480s)
  plan = with_vessel_out(plant(mixers: 2, tanks: 3, recipes: [red]), "Tank 3")
  var rng = random.new(1), saves = 0
  tab = open_with(plan)
  for _ in 0..40 {
    tab.click("Edit Red")
    for _ in 0..=rng.below(4) { fiddle(tab, edit rng) }

    var shown = List<List<Text>>(), complaints = List<Text>()
    for number in 1..=2 {
      chips = tab.texts(css("[aria-label='Stage {number}'] .chip"))
      var names = Set.of(chips.map(vessel_in_chip))
      text = Text(tab.value("Stage {number} limited to").trim())
      name = text.lower_ascii()
      if name.starts_with(tab.value("Stage {number} vessel"))
          and plan.vessel_named(name) is not none {
        names.add(name)
      } else if text != "" {
        complaints.push("Stage {number} has “{text}”")
      }

      shown.push(names.map(it => it).sorted())
    }

    tab.click("Save recipe")
    if complaints.is_empty() and not shown.has(["tank 3"]) {
      expect limits(tab).map(names => (names else []).map(it => it.lower_ascii()).sorted()) == shown
      expect tab.count(css("dialog")) == 0
      saves += 1
      if tab.is_enabled("Undo") { tab.click("Undo") }
    } else {
      alert = alerts(tab).join("")
      expect alert != "" and complaints.all(it => alert.contains(it)) and saved_plan(tab) == plan
      tab.click("Cancel")
    }
  }

  expect 10 <= saves <= 30
}

test "Escape asks before it loses text that's left in a limit, which still counts" {
  plan = red_on_the_first_of_two_tanks()
  tab = open_with(plan)
  tab.click("Edit Red")
  tab.type("Stage 2 limited to", "Tank 2")

  // The first press only closes the list.
  for _ in 0..2 { tab.press("escape") }
  tab.click("Keep editing")
  tab.press_in("Stage 2 limited to", "enter")
  expect limits(tab)[1] == some(["Tank 2"])
}
