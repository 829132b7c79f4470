import ../fixtures/builders { free, with_stage_in }
import ../fixtures/plans { queue_for_the_tank }

test "a harm gives each stage that got worse" {
  worse: List<Overstay> = [
    Overstay { stage: 0, now: 75, was: 5 },
    Overstay { stage: 1, now: 1, was: 0 },
  ]
  expect harm_story(queue_for_the_tank(), Harm { batch: 3, fate: :held_longer(worse) })
    == "B3 is 1 h 15 min past its limit after Mix, where it was 5 min past; and 1 min past its limit after Rest, where it was within it."
}

test "a change says whether a stage is moved, pinned or freed" {
  before = with_stage_in(queue_for_the_tank(), 2, 0, free)
  var after = with_stage_in(before, 1, 0, "Mixer 2")
  after = with_stage_in(after, 2, 0, "Mixer 1")
  after = with_stage_in(after, 3, 1, free)
  expect changes(before, after, Outcome(after)) == [
    "B1’s Mix moves to Mixer 2.",
    "B2’s Mix is pinned to Mixer 1.",
    "B3’s Rest becomes first free.",
  ]
}
