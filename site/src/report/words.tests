import ../rules/fixtures { mixer_1, mixer_2, queue_for_the_tank }

test "a harm gives each stage that got worse" {
  worse: List<Overstay> = [
    Overstay { stage: 0, now: 75, was: 5 },
    Overstay { stage: 1, now: 1, was: 0 },
  ]
  expect harm_story(queue_for_the_tank(), Harm { batch: 3, fate: :held_longer(worse) })
    == "B3 is 1 h 15 min past its limit after Mix, where it was 5 min past; and 1 min past its limit after Rest, where it was within it."
}

test "a change says whether a stage is moved, pinned or freed" {
  before = queue_for_the_tank().with_vessel(2, 0, none)
  after = before.with_vessel(1, 0, mixer_2).with_vessel(2, 0, mixer_1).with_vessel(3, 1, none)
  expect changes(before, after, Outcome(after)) == [
    "B1’s Mix moves to Mixer 2.",
    "B2’s Mix is pinned to Mixer 1.",
    "B3’s Rest becomes first free.",
  ]
}
