import ../fixtures/builders { limit, recipe_id, vessel_id, with_vessel_out }
import ../fixtures/plans { black_on_disperser_b, mill_works }
import ../fixtures/recipes { black }

// These tests call the edits themselves, and tamper with files, so they go by ids.
const disperser_a = vessel_id(mill_works(), "Disperser A")
const disperser_b = vessel_id(mill_works(), "Disperser B")
const mill = vessel_id(mill_works(), "Mill")

fn recipe_in(kinds: [Kind]) -> Recipe {
  stages = kinds.map(kind => Stage { name: "Stir", kind, work: 30, hold_limit: none, transfer: 10 })
  Recipe { name: "Primer", paint: :oxide, stages }
}

// Vessels 1 and 3 are mixers, and 2 and 4 are tanks. Batch 1 goes from vessel 3 to vessel 4.
fn small_plan() -> Plan {
  var plan = Plan()
  plan.add_vessel(:mixer)
  plan.add_vessel(:tank)
  _ = plan.add_batch(plan.add_recipe(recipe_in([:mixer, :tank])), 0)
  plan.set_vessel(1, 0, 3)
  plan.set_vessel(1, 1, 4)
  plan
}

test "a stage can't be put in the wrong kind of vessel" {
  var plan = small_plan()
  expect not plan.set_vessel(1, 0, 2) and not plan.set_vessel(1, 0, 99)
  expect plan.batch(1).route == [3, 4]
}

test "a removed vessel's stages become first free, and the last of a kind stays" {
  var plan = small_plan()
  plan.remove_vessel(4)
  expect plan.batch(1).route == [3, none]
  plan.remove_vessel(2)
  expect plan.vessels_of(:tank) == [2]
}

test "no two vessels get the same name" {
  var plan = small_plan()
  expect not plan.rename_vessel(1, "tank 2")
  expect plan.rename_vessel(1, "Tank 3")
  expect plan.add_vessel(:tank).map(id => plan.vessel(id).name) == "Tank 4"
}

test "a batch keeps its vessels when its recipe's stages are added to and reordered" {
  var plan = small_plan()
  plan.revise_recipe(1, recipe_in([:mixer, :tank, :mixer]), [none, 1, 0])
  expect plan.batch(1).route == [none, 4, 3]
}

test "removing a recipe removes its batches and no others" {
  var plan = small_plan()
  _ = plan.add_batch(plan.add_recipe(recipe_in([:tank])), 0)
  plan.remove_recipe(1)
  expect plan.batches.keys() == [2]
}

test "a full chart takes no more batches" {
  var plan = small_plan()
  for id in 2..=40 { expect plan.add_batch(1, 0) == id }
  expect plan.add_batch(1, 0) is none
}

test "a plan reads back, unless its route has been tampered with" {
  text = json.encode(small_plan())
  expect json.try_decode<Plan>(text) == small_plan()
  expect json.try_decode<Plan>(text.replace("[3,4]", each("[4,3]", "[3]", "[3,9]"))) is none
}

test "a batch can be added to an opened plan that uses the highest number" {
  text = json.encode(small_plan())
  var plan = json.decode<Plan>(text.replace(`"batches":[[1,`, `"batches":[[9223372036854775807,`))
  expect plan.add_batch(1, 0) == 1
}

test "an opened plan takes more of everything, whatever its numbers are" (drawn: Int) {
  id = each(drawn, Int.max_value(), Int.max_value() - 1, Int.min_value())
  text =
    json.encode(small_plan()).replace("[[1,", "[[{id},").replace(`"recipe":1`, "\"recipe\":{id}")

  // Those are the other vessels' numbers.
  var plan = json.try_decode<Plan>(text) else {
    expect 2 <= id <= 4
    return
  }

  for _ in 0..2 {
    plan.add_vessel(:tank)
    _ = plan.add_batch(plan.add_recipe(recipe_in([:tank])), 0)
  }

  expect (plan.vessels.size, plan.recipes.size, plan.batches.size) == (6, 3, 3)
}

test "a file is held to the limits that the page keeps" {
  text = json.encode(small_plan())
  for more in [12, 13] {
    vessels = List.filled_by(more, i => "[{i + 5}," + "\{\"name\":\"V{i}\",\"kind\":\"tank\"\}],")
    larger = text.replace(`"vessels":[`, `"vessels":[` + vessels.join(""))
    expect (json.try_decode<Plan>(larger) is none) == (more == 13)
  }

  for more in [39, 40] {
    batches = List.filled_by(more, i => "[{i + 2}," + `{"recipe":1,"due":0,"route":[3,4]}],`)
    busier = text.replace(`"batches":[`, `"batches":[` + batches.join(""))
    expect (json.try_decode<Plan>(busier) is none) == (more == 40)
  }

  expect json.try_decode<Plan>(json.encode(Plan()).replace(`"tank"`, `"mixer"`)) is none
}

test "a vessel that a recipe needs stays, though the recipe has no batches" {
  var plan = mill_works()
  plan.remove_vessel(mill)
  expect plan == mill_works()
}

test "a new vessel that's given a removed one's id doesn't get its place in a limit" {
  var plan = black_on_disperser_b()
  limit(edit plan, black, 1, ["Disperser A", "Mill"])
  plan.remove_vessel(mill)
  expect plan.add_vessel(:mixer) == mill
  expect plan.would_do(1, 1) == [disperser_a]
}

test "a file's limit needs a vessel even if no batch uses it" {
  expect json.try_decode<Plan>(json.encode(mill_works()).replace("[4]", each("[]", "[2]"))) is none
}

test "a vessel that's taken out loses its pins for good, and keeps its place in a limit" {
  var plan = with_vessel_out(black_on_disperser_b(), "Disperser B")
  expect plan.batch(1).route == [none, mill, 2] and plan.recipes == mill_works().recipes
  expect plan.would_do(1, 0) == [disperser_a] and not plan.set_vessel(1, 0, disperser_b)

  plan.set_in_service(disperser_b, true)
  expect plan == black_on_disperser_b().with_vessel(1, 0, none)
  expect plan.would_do(1, 0) == [disperser_a, disperser_b]
}

test "the last vessel in service that can do a stage is neither taken out nor removed" {
  before = with_vessel_out(mill_works(), "Disperser B")
  var plan = copy before
  needed = each(disperser_a, mill, 2)
  plan.set_in_service(needed, false)
  plan.remove_vessel(needed)
  expect plan == before
}

test "the only tank can be taken out if no recipe needs one, but still can't be removed" {
  var plan = Plan()
  plan.add_recipe(recipe_in([:mixer]))
  plan.set_in_service(2, false)
  plan.remove_vessel(2)
  expect plan.is_out_of_service(2)
}

test "a vessel that's out stays so when it's renamed, counts toward the 16, and can be removed" {
  var plan = with_vessel_out(mill_works(), "Disperser B")
  expect plan.rename_vessel(disperser_b, "Spare") and plan.is_out_of_service(disperser_b)

  for _ in 4..16 { expect plan.add_vessel(:tank) is not none }
  expect plan.add_vessel(:tank) is none

  plan.remove_vessel(disperser_b)
  expect plan.vessels.size == 15
    and plan.recipes[recipe_id(plan, black)].stages[0].limited_to == some([disperser_a])
}

test "a file can't leave a stage with no vessel in service, even if no batch uses it" {
  plan = with_vessel_out(mill_works(), "Disperser B")
  text = json.encode(plan)
  expect json.try_decode<Plan>(text) == plan

  needed = each(`A","kind":"mixer"`, `Mill","kind":"mixer"`, `1","kind":"tank"`)
  stranded = text.replace(needed + `,"in_service":true`, needed + `,"in_service":false`)
  expect json.try_decode<Plan>(stranded) is none
}
