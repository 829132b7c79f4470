import ../rules/fixtures { queue_for_the_tank }

test "a harm gives each stage that got worse" {
  worse: List<Overstay> = [
    Overstay { stage: 0, now: 75, was: 5 },
    Overstay { stage: 1, now: 1, was: 0 },
  ]
  expect harm_story(queue_for_the_tank(), Harm { batch: 3, fate: :held_longer(worse) })
    == "B3 is 1 h 15 min past its limit after Mix, where it was 5 min past; and 1 min past its limit after Rest, where it was within it."
}
