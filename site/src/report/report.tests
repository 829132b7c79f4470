import test_tabs { css, role, wait }
import ../fixtures/builders { plant, revise, with_batches }
import ../fixtures/plans {
  both_tanks_taken, circle_of_fifteen, circle_of_three, queue_for_the_tank, reds_sharing_tanks,
  two_pairs,
}
import ../fixtures/recipes { blue, pink, yellow }
import ../pages { Readings, figures, open_with }

with test_tabs

test "a queue for one tank is totaled, flagged and listed" {
  tab = open_with(queue_for_the_tank())
  expect figures(tab) == Readings {
    canned_by: "10:30",
    blocked: "2 h",
    late: "1 h",
    held_too_long: "2 batches",
    stuck: "None",
  }

  expect tab.texts(css(".held h3"))
    == ["B2 Pink is held too long after Mix", "B3 Pink is held too long after Mix"]
  expect tab.texts(css(".held p"))[0]
    == "It waits 1 h 20 min in Mixer 2 for Tank 1 (held by B1)."
      + " It keeps for 20 min, which runs out at 06:50."
  expect tab.texts(css(".waits td")).chunks(6).map(row => row.join(" | ")) == [
    "B2 | Mix | Mixer 2 | 06:30 | 1 h 20 min | Tank 1 (held by B1)",
    "B3 | Mix | Mixer 2 | 08:30 | 40 min | Tank 1 (held by B2)",
  ]
}

test "a circular wait names every batch in it, and those behind it" {
  tab = open_with(circle_of_three())
  expect figures(tab) == Readings {
    canned_by: "Never",
    blocked: "∞",
    late: "∞",
    held_too_long: "1 batch",
    stuck: "4 batches",
  }

  expect tab.texts(css(".circle h3")) == ["Circular wait from 06:45: B1, B2 and B3"]
  expect tab.texts(css(".circle li")) == [
    "B1 is in Mixer 1 and needs Tank 1, which holds B2",
    "B2 is in Tank 1 and needs Mixer 2, which holds B3",
    "B3 is in Mixer 2 and needs Mixer 1, which holds B1",
  ]
  expect tab.has_text(css(".circle p"), "Stuck behind them: B4.")
}

test "a long circle at a later stage is shown whole, with where each batch has got to" {
  tab = open_with(circle_of_fifteen())
  expect tab.texts(css(".circle h3")) == [
    "Circular wait from 16:00: B1, B2, B3, B4, B5, B6, B7, B8, B9, B10, B11, B12, B13, B14 and B15",
  ]
  expect tab.texts(css(".circle li")) == List.filled_by(15, i => {
    (batch, next) = (i + 1, (i + 1) % 15 + 1)
    "B{batch} is in Mixer {batch} and needs Mixer {next}, which holds B{next}"
  })

  expect tab.has_text(css(".circle p"), "Stuck behind them: B16 and B17.")
}

test "two circles are reported apart" {
  plan = with_batches(plant(mixers: 3), [
    (pink, "06:00", ["Mixer 1", "Tank 1"]),
    (blue, "06:00", ["Tank 1", "Mixer 1"]),
    (yellow, "06:00", ["Mixer 2", "Mixer 3"]),
    (yellow, "06:00", ["Mixer 3", "Mixer 2"]),
  ])
  expect open_with(plan).texts(css(".circle h3"))
    == ["Circular wait from 06:40: B1 and B2", "Circular wait from 06:30: B3 and B4"]
}

test "a short wait for the pump is listed, but isn't a problem" {
  tab = open_with(with_batches(plant(mixers: 2), [
    (yellow, "06:00", ["Mixer 1", "Mixer 1"]),
    (yellow, "06:03", ["Mixer 2", "Mixer 2"]),
  ]))
  expect tab.texts(css(".waits td"))
    == ["B2", "Thin", "Mixer 2", "07:03", "7 min", "the pump (busy with B1)"]
  expect tab.is_visible("Every batch gets through, and no mix is held too long.")
}

test "an empty chart says so" {
  tab = open_with(plant(mixers: 2, recipes: [pink, blue, yellow]))
  expect figures(tab) == Readings {
    canned_by: "–",
    blocked: "0 min",
    late: "0 min",
    held_too_long: "None",
    stuck: "None",
  }

  expect tab.is_visible("There are no batches yet.")
    and tab.is_visible("No finished mix has to wait.")
}

test "only waits that are past their limit are marked" {
  tab = open_with(with_batches(plant(mixers: 2), [
    (pink, "06:00", ["Mixer 1", "Tank 1"]),
    (pink, "07:00", ["Mixer 2", "Tank 1"]),
    (pink, "08:10", ["Mixer 1", "Tank 1"]),
  ]))
  expect tab.is_visible("20 min") and tab.texts(css(".waits .alarm")) == ["30 min"]
}

test "a batch that's held too long at two stages is counted once" {
  // B2 waits for the tank after its first stage, and for the pump after its second.
  var plan = with_batches(plant(mixers: 2), [
    (pink, "06:00", ["Mixer 1", "Tank 1"]),
    (pink, "06:00", ["Mixer 2", "Tank 1"]),
    (yellow, "07:55", ["Mixer 1", "Mixer 1"]),
  ])
  revise(edit plan, pink, it => it.stages[1].hold_limit = 0)

  tab = open_with(plan)
  expect tab.count(css(".held")) == 2 and figures(tab).held_too_long == "1 batch"
}

test "the keyboard can find out what a figure's ∞ means" {
  tab = open_with(circle_of_three())
  tab.focus("Edit Yellow")
  for _ in 0..2 { tab.press("tab") }
  wait(1s)
  expect tab.texts(role(:tooltip))
    == ["Time that finished mixes wait in their vessels. ∞ is a wait that never ends."]
}

test "a first-free stage's wait names every vessel that would do, and who held them" {
  tab = open_with(reds_sharing_tanks(2))
  expect figures(tab) == Readings {
    canned_by: "09:10",
    blocked: "1 h",
    late: "40 min",
    held_too_long: "1 batch",
    stuck: "None",
  }

  expect tab.texts(css(".waits td")).chunks(6).map(row => row.join(" | ")) == [
    "B3 | Mix | Mixer 1 | 07:10 | 40 min | Tank 1 or Tank 2 (held by B1 and B2)",
    "B2 | Mix | Mixer 2 | 06:30 | 10 min | the pump (busy with B1)",
    "B2 | Rest | Tank 2 | 07:50 | 10 min | the pump (busy with B3)",
  ]
  expect tab.has_text(css(".held p"), "It keeps for 15 min, which runs out at 07:25.")

  tab.click("B3 Mix")
  expect tab.texts(css(".inspector li p"))[0]
    .starts_with("Starts 40 min late, waiting for Mixer 1 or Mixer 2 (held by B1 and B2).")
}

test "a circle has the batch in each vessel that would do, until the stage is pinned" {
  tab = open_with(both_tanks_taken(blue))
  expect tab.texts(css(".circle h3, .circle li")) == [
    "Circular wait from 06:50: B1, B2 and B3",
    "B1 is in Mixer 1 and needs Tank 1, which holds B2, or Tank 2, which holds B3",
    "B2 is in Tank 1 and needs Mixer 1, which holds B1",
    "B3 is in Tank 2 and needs Mixer 1, which holds B1",
  ]
  expect tab.texts(css(".stalled"))
    == ["B1 waits for B2 or B3", "B2 waits for B1", "B3 waits for B1"]
  expect tab.count(css(".loop path")) == 4 and tab.count(css("#floor .circular")) == 4

  tab.click("B1 Mix")
  tab.type("Vessel for Rest", "Tank 1")
  expect tab.texts(css(".circle h3")) == ["Circular wait from 06:40: B1 and B2"]
  expect tab.has_text(css(".circle p"), "Stuck behind them: B3.")
  expect tab.count(css(".loop path")) == 2 and tab.count(css("#floor .circular")) == 2
}

test "a batch is listed behind each circle that its waits lead to" {
  tab = open_with(two_pairs())
  expect tab.texts(css(".circle h3")) == ["Circular wait from 06:40: B1 and B2"]
  expect tab.has_text(css(".circle p"), "Stuck behind them: B3, B4 and B5.")
  tab.click("B5 never starts")
  expect tab.texts(css(".inspector li p"))[0]
    == "Never starts, since B1 never leaves Mixer 1 and B3 never leaves Mixer 2."

  tab.click("B3 Mix")
  tab.type("Vessel for Rest", "Tank 2")
  expect tab.texts(css(".circle h3"))
    == ["Circular wait from 06:40: B1 and B2", "Circular wait from 06:40: B3 and B4"]
  expect tab.texts(css(".circle p"))
    == List.filled(2, "Two full vessels can’t trade contents. Stuck behind them: B5.")
}
