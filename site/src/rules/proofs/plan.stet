// What adding or removing a vessel does to a recipe's limits.
part of plan

spec fn is_opened(was: Recipe, now: Recipe, id: VesselId, kind: Kind) -> Bool {
  now.stages.size == was.stages.size and every i, stage in now.stages {
    stage.kind == was.stages[i].kind and match was.stages[i].limited_to {
      some(limit) if stage.kind == kind => stage.limited_to is some(wider) and wider == limit + [id]
      else => stage.limited_to == was.stages[i].limited_to
    }
  }
}

spec fn is_without(was: Recipe, now: Recipe, id: VesselId) -> Bool {
  now.stages.size == was.stages.size and every i, stage in now.stages {
    stage.kind == was.stages[i].kind and match was.stages[i].limited_to {
      some(limit) => stage.limited_to is some(rest)
        and every other: VesselId { rest.has(other) == (other != id and limit.has(other)) }
      none => stage.limited_to is none
    }
  }
}

proof fn no_pin_is_lost(
  id: VesselId,
  route: [VesselId?],
  was: Recipe,
  now: Recipe,
  before: Map<VesselId, Vessel>,
  after: Map<VesselId, Vessel>,
) {
  require suits(route, was.stages, before) and is_without(was, now, id)
  require before.get(id)?.in_service == false
    and every other, vessel in before { other == id or after.get(other) == vessel }
  claim suits(route, now.stages, after)
}

proof fn limits_stay_sound(
  id: VesselId,
  was: Recipe,
  now: Recipe,
  before: Map<VesselId, Vessel>,
  after: Map<VesselId, Vessel>,
) {
  require has_sound_limits(was, before) and is_without(was, now, id)
  require every stage in was.stages { has_another(before, id, stage) }
  require every other, vessel in before { other == id or after.get(other) == vessel }
  claim has_sound_limits(now, after)
  claim can_be_made(now, after)
}
