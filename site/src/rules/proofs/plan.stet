// What adding or removing a vessel does to a recipe's limits.
part of plan

spec fn is_opened(was: Recipe, now: Recipe, id: VesselId, kind: Kind) -> Bool {
  now.stages.size == was.stages.size and every i, stage in now.stages {
    stage.kind == was.stages[i].kind and match was.stages[i].limited_to {
      some(limit) if stage.kind == kind => stage.limited_to is some(wider) and wider == limit + [id]
      else => stage.limited_to == was.stages[i].limited_to
    }
  }
}

spec fn is_without(was: Recipe, now: Recipe, id: VesselId) -> Bool {
  now.stages.size == was.stages.size and every i, stage in now.stages {
    stage.kind == was.stages[i].kind and match was.stages[i].limited_to {
      some(limit) => stage.limited_to is some(rest)
        and every other: VesselId { rest.has(other) == (other != id and limit.has(other)) }
      none => stage.limited_to is none
    }
  }
}

proof fn only_its_own_pins_are_lost(
  id: VesselId,
  route: [VesselId?],
  was: Recipe,
  now: Recipe,
  before: Map<VesselId, Vessel>,
  after: Map<VesselId, Vessel>,
) {
  require suits(route, was.stages, before) and is_without(was, now, id)
  require not after.has(id)
    and every other, vessel in before { other == id or after.get(other) == vessel }
  claim every i, planned in route {
    if planned is some(pin) { (pin != id) == can_do(after, pin, now.stages[i]) }
  }
}

proof fn limits_stay_sound(
  id: VesselId,
  was: Recipe,
  now: Recipe,
  before: Map<VesselId, Vessel>,
  after: Map<VesselId, Vessel>,
) {
  require has_sound_limits(was, before) and is_without(was, now, id)
  require every stage in was.stages { has_another(before, id, stage) }
  require every other, vessel in before { other == id or after.get(other) == vessel }
  claim has_sound_limits(now, after)
}

proof fn some_vessel_can_do(stage: Stage, recipe: Recipe, vessels: Map<VesselId, Vessel>) {
  require recipe.stages.has(stage) and has_sound_limits(recipe, vessels)
  require any _, vessel in vessels { vessel.kind == stage.kind }
  claim any id, _ in vessels { can_do(vessels, id, stage) }

  if stage.limited_to is some(limit) { prove can_do(vessels, limit[0], stage) }
}
