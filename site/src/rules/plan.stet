// Everything that the engineer decides: the plant, the recipes and the batches. No time but a
// batch's earliest start is kept here, since the rest are worked out.
import json { Json }
import unicode
import ./promises { is_able, planned_vessels }
import ./recipe { Kind, Name, Recipe, Stage }
import ./units { BatchId, RecipeId, VesselId, minutes_a_week }

part proofs/plan

// These limits keep the chart readable, and quick enough to work out again during a drag.
pub const max_vessels = 16
pub const max_batches = 40

pub type Pumps = Int where 1 <= it <= 4
pub type Due = Int where 0 <= it <= minutes_a_week

pub data Vessel { name: Name, kind: Kind, in_service: Bool = true }

// `route` has the vessel that each of the recipe's stages is pinned to, or none if it's first free.
pub data Batch { recipe: RecipeId, due: Due, route: List<VesselId?> }

fn can_do(vessels: Map<VesselId, Vessel>, id: VesselId, stage: Stage) -> Bool {
  vessels.get(id) is some(vessel)
    and vessel.in_service
    and vessel.kind == stage.kind
    and (stage.limited_to?.has(id) else true)
}

// Each stage has a vessel in service that can do it.
pub fn can_be_made(recipe: Recipe, vessels: Map<VesselId, Vessel>) -> Bool {
  recipe.stages.all(stage => vessels.any((id, _) => can_do(vessels, id, stage)))
}

// Each limit has some vessels, which exist and are of its stage's kind.
pub fn has_sound_limits(recipe: Recipe, vessels: Map<VesselId, Vessel>) -> Bool {
  recipe.stages.all(stage => {
    if stage.limited_to is some(limit) {
      limit.size > 0 and limit.all(id => vessels.get(id)?.kind == stage.kind)
    } else {
      true
    }
  })
}

fn suits(route: [VesselId?], stages: [Stage], vessels: Map<VesselId, Vessel>) -> Bool {
  route.size == stages.size and every i in 0..route.size {
    if route[i] is some(id) { can_do(vessels, id, stages[i]) } else { true }
  }
}

pub type Plan {
  pub readonly vessels: Map<VesselId, Vessel>,
  pub readonly pumps: Pumps,
  pub readonly recipes: Map<RecipeId, Recipe>,
  pub readonly batches: Map<BatchId, Batch>,
}
  // Every stage of every batch is first free, or is pinned to a vessel that can do it.
  claim every _, batch in @batches {
    @recipes.get(batch.recipe) is some(recipe) and suits(batch.route, recipe.stages, @vessels)
  }
  // No stage is left with only vessels that are out of service.
  // allow(slow-guard): it tries at most 16 vessels for each stage.
  claim every _, recipe in @recipes { can_be_made(recipe, @vessels) }
  // There's a mixer, a tank and each vessel that a limit names.
  // allow(slow-guard): it looks up each vessel that a limit names just once.
  claim every _, recipe in @recipes { has_sound_limits(recipe, @vessels) }
  claim @vessels.any((_, vessel) => vessel.kind == :mixer)
  claim @vessels.any((_, vessel) => vessel.kind == :tank)
  claim @vessels.size <= max_vessels and @batches.size <= max_batches

pub Plan is Json

// Use this to ask whether a plan has changed. == ignores a Map's order, and the vessels' order
// decides which one a first-free stage takes.
pub fn Plan.is_same_as(self, other: Plan) -> Bool {
  claim result == identical(self, other)

  proof maps_go_by_entries()
  self == other
    and @vessels.keys() == other.vessels.keys()
    and @recipes.keys() == other.recipes.keys()
    and @batches.keys() == other.batches.keys()
}

pub fn Plan.new() -> Plan {
  var vessels = Map<VesselId, Vessel>()
  vessels[1] = Vessel { name: "Mixer 1", kind: :mixer }
  vessels[2] = Vessel { name: "Tank 1", kind: :tank }
  Plan { vessels, pumps: 1, recipes: Map(), batches: Map() }
}

fn unused_id<T>(items: Map<Int, T>) -> Int {
  claim not items.has(result)

  if (items.keys().max() else 0).checked_add(1) is some(next) { return next }

  // An opened file has used the highest number that there is.
  var id = 1
  while items.has(id) { id += 1 }
  id
}

pub fn Plan.vessel(self, id: VesselId) -> read Vessel {
  @vessels.get(id) else panic("there's no such vessel")
}

pub fn Plan.batch(self, id: BatchId) -> read Batch {
  @batches.get(id) else panic("there's no such batch")
}

pub fn Plan.recipe_of(self, batch: BatchId) -> read Recipe {
  @recipes.get(@batch(batch).recipe) else panic("there's no such recipe")
}

pub fn Plan.vessels_of(self, kind: Kind) -> List<VesselId> {
  @vessels.keys().filter(id => @vessels.get(id)?.kind == kind)
}

// The vessels that can do a stage, from the top of the chart down.
pub fn Plan.vessels_for(self, stage: Stage) -> List<VesselId> {
  @vessels.keys().filter(id => can_do(@vessels, id, stage))
}

// The vessels that a batch's stage may take. There are none after its last.
pub fn Plan.would_do(self, id: BatchId, stage: Int) -> List<VesselId> {
  require @batches.has(id)
  claim result == planned_vessels(self, id, stage)
  claim (result.size > 0) == (0 <= stage < @batches[id].route.size)
  claim never panics

  planned = @batch(id).route.get(stage) else return []
  if planned is some(pin) { return [pin] }

  needed = @recipe_of(id).stages[stage]
  @vessels_for(needed)
}

pub fn Plan.is_out_of_service(self, id: VesselId) -> Bool { @vessels.get(id)?.in_service == false }

pub fn Plan.is_first_free(self, id: BatchId, stage: Int) -> Bool { @batch(id).route[stage] is none }

pub fn Plan.last_due(self) -> Int { @batches.values().map(batch => batch.due).max() else 0 }

pub fn Plan.set_pumps(edit self, pumps: Pumps) { @pumps = pumps }

pub fn Plan.vessel_named(self, name: Str) -> VesselId? {
  @vessels.keys().first_where(id => unicode.name_key(@vessel(id).name) == unicode.name_key(name))
}

// No edit makes one of these, but a file that was written by hand can have one.
pub fn Plan.repeated_name(self) -> Name? {
  for id, vessel in @vessels {
    if @vessel_named(vessel.name) != id { return vessel.name }
  }

  none
}

fn Plan.unused_name(self, kind: Kind) -> Name {
  var number = 1
  while @vessel_named("{kind.label} {number}") is not none { number += 1 }
  "{kind.label} {number}"
}

// Returns none if the plant is full.
pub fn Plan.add_vessel(edit self, kind: Kind) -> ignorable VesselId? {
  if @vessels.size == max_vessels { return none }

  id = unused_id(@vessels)
  @vessels[id] = Vessel { name: @unused_name(kind), kind }
  id
}

// Adds a vessel that can do every stage of its kind, and so joins those stages' limits.
pub fn Plan.add_all_purpose_vessel(edit self, kind: Kind) -> VesselId? {
  claim identical(@batches, old @batches)
  claim if result is some(id) {
    every _, recipe in @recipes {
      every stage in recipe.stages { can_do(@vessels, id, stage) == (stage.kind == kind) }
    }
  }

  id = try @add_vessel(kind)
  spec before = @recipes
  for _, edit recipe in @recipes {
    invariant every other, now in @recipes {
      before.get(other) is some(was)
        and (if _rest.has(other) { now == was } else { is_opened(was, now, id, kind) })
    }

    invariant every other, _ in before { @recipes.has(other) }

    recipe = open_to_vessel(recipe, id, kind)
  }

  id
}

fn open_to_vessel(recipe: Recipe, id: VesselId, kind: Kind) -> Recipe {
  claim is_opened(recipe, result, id, kind)

  stages = recipe.stages.map(stage => Stage {
    ..stage,
    limited_to: stage.limited_to.map(limit => if stage.kind == kind {
      limit + [id]
    } else {
      limit
    }),
  })

  Recipe { ..recipe, stages }
}

// Returns false if another vessel has that name, since reports couldn't tell the two apart.
pub fn Plan.rename_vessel(edit self, id: VesselId, name: Name) -> Bool {
  if @vessel_named(name) is some(other) and other != id { return false }

  @vessels[id] = Vessel { ..@vessel(id), name }
  true
}

pub fn Plan.is_last_of_its_kind(self, id: VesselId) -> Bool {
  not @vessels.any((other, vessel) => other != id and vessel.kind == @vessel(id).kind)
}

fn has_another(vessels: Map<VesselId, Vessel>, id: VesselId, stage: Stage) -> Bool {
  vessels.any((other, _) => other != id and can_do(vessels, other, stage))
}

// The stages that no other vessel can do, each with its recipe's name.
pub fn Plan.stages_needing(self, id: VesselId) -> List<(Name, Stage)> {
  claim result.is_empty() == every _, recipe in @recipes {
    every stage in recipe.stages { has_another(@vessels, id, stage) }
  }

  var found = List<(Name, Stage)>()
  for _, recipe in @recipes {
    invariant found.is_empty() == every other, done in @recipes {
      _rest.has(other) or every stage in done.stages { has_another(@vessels, id, stage) }
    }

    needing = recipe.stages.filter(stage => not has_another(@vessels, id, stage))
    found += needing.map(stage => (recipe.name, stage))
  }

  found
}

pub fn Plan.can_take_out(self, id: VesselId) -> Bool {
  claim result == every _, recipe in @recipes {
    every stage in recipe.stages {
      any other, _ in @vessels { other != id and is_able(self, other, stage) }
    }
  }

  @stages_needing(id).is_empty()
}

pub fn Plan.can_remove(self, id: VesselId) -> Bool {
  claim if @vessels.get(id) is some(vessel) {
    result
      == ((any other, twin in @vessels { other != id and twin.kind == vessel.kind })
        and every _, recipe in @recipes {
          every stage in recipe.stages {
            any other, _ in @vessels { other != id and is_able(self, other, stage) }
          }
        })
  }

  not @is_last_of_its_kind(id) and @can_take_out(id)
}

fn without_vessel(recipe: Recipe, id: VesselId) -> Recipe {
  claim is_without(recipe, result, id)

  stages = recipe.stages.map(stage => Stage {
    ..stage,
    limited_to: stage.limited_to.map(limit => limit.filter(other => other != id)),
  })

  Recipe { ..recipe, stages }
}

spec fn is_only_moved_from(vessel: VesselId, was: Batch, now: Batch) -> Bool {
  (now.recipe, now.due) == (was.recipe, was.due)
    and now.route.size == was.route.size
    and every i, planned in was.route {
      now.route[i] == (if planned == vessel { none } else { planned })
    }
}

// The stages that were pinned to a vessel that's taken out become first free. Nothing changes if
// some stage can't do without it.
pub fn Plan.set_in_service(edit self, id: VesselId, in_service: Bool) {
  claim identical(@recipes, old @recipes) and @pumps == old @pumps
  claim @vessels.keys() == old @vessels.keys() and @batches.keys() == old @batches.keys()
  claim every other, was in old @vessels {
    @vessels.get(other) is some(now)
      and (now.name, now.kind) == (was.name, was.kind)
      and now.in_service
        == (if other == id { in_service or not old @can_take_out(id) } else { was.in_service })
  }

  // No batch is put off, and no other vessel's stage moves.
  claim every other, was in old @batches {
    @batches.get(other) is some(now)
      and (if @is_out_of_service(id) { is_only_moved_from(id, was, now) } else { now == was })
  }

  if not in_service and not @can_take_out(id) { return }

  if edit @vessels.get(id) is some(vessel) { vessel.in_service = in_service }
  if in_service { return }

  prove every _, was in old @batches {
    @recipes.get(was.recipe) is some(made)
      and made.stages.size == was.route.size
      and every i, planned in was.route {
        if planned is some(pin) { (pin != id) == can_do(@vessels, pin, made.stages[i]) }
      }
  }

  for _, edit batch in @batches {
    invariant every other, it in @batches {
      @recipes.get(it.recipe) is some(recipe)
        and (_rest.has(other) or suits(it.route, recipe.stages, @vessels))
    }

    invariant every other, _ in @batches { (old @batches).has(other) }
    invariant every other, was in old @batches {
      @batches.get(other) is some(now)
        and (if _rest.has(other) { now == was } else { is_only_moved_from(id, was, now) })
    }

    made = @recipes.get(batch.recipe) else panic("there's no such recipe")
    prove made.stages.size == batch.route.size and every i, planned in batch.route {
      if planned is some(pin) { (pin != id) == can_do(@vessels, pin, made.stages[i]) }
    }

    batch.route = fit_route(made.stages, batch.route, @vessels)
  }
}

// The stages that were pinned to it become first free. It leaves every limit too, since a later
// vessel may be given its id.
pub fn Plan.remove_vessel(edit self, id: VesselId) {
  claim if old @vessels.has(id) { @vessels.has(id) == not old @can_remove(id) }

  // No batch is lost or put off, and no other vessel's stage moves.
  claim if @vessels.has(id) {
    identical(self, old self)
  } else {
    every other, was in old @batches {
      @batches.get(other) is some(now) and is_only_moved_from(id, was, now)
    }
  }

  if not @can_remove(id) { return }

  @set_in_service(id, false)
  prove @vessels.get(id)?.in_service == false
  spec emptied = @vessels
  @vessels.retain((other, _) => other != id)
  for _, edit recipe in @recipes {
    invariant every other, now in @recipes {
      (old @recipes).get(other) is some(was)
        and (if _rest.has(other) { now == was } else { is_without(was, now, id) })
    }

    invariant every other, _ in old @recipes { @recipes.has(other) }

    recipe = without_vessel(recipe, id)
  }

  prove every other, now in @recipes {
    has_sound_limits(now, @vessels) and can_be_made(now, @vessels)
  } by {
    limits_stay_sound(id, (old @recipes)[other], now, old @vessels, @vessels)
  }

  prove every _, batch in @batches {
    @recipes.get(batch.recipe) is some(made) and suits(batch.route, made.stages, @vessels)
  } by {
    no_pin_is_lost(
      id,
      batch.route,
      (old @recipes)[batch.recipe],
      @recipes[batch.recipe],
      emptied,
      @vessels,
    )
  }
}

pub fn Plan.add_recipe(edit self, take recipe: Recipe) -> ignorable RecipeId {
  require has_sound_limits(recipe, @vessels) and can_be_made(recipe, @vessels)

  id = unused_id(@recipes)
  @recipes[id] = recipe
  id
}

// A route for these stages, which has the wanted vessel wherever that can do it, and is otherwise
// first free.
fn fit_route(
  stages: [Stage],
  wanted: [VesselId?],
  vessels: Map<VesselId, Vessel>,
) -> List<VesselId?> {
  claim suits(result, stages, vessels)
  claim every i, stage in stages {
    if (wanted.get(i) else none) is some(id) and can_do(vessels, id, stage) {
      result[i] == id
    } else {
      result[i] is none
    }
  }

  List.filled_by(stages.size, i => {
    if (wanted.get(i) else none) is some(id) and can_do(vessels, id, stages[i]) {
      some(id)
    } else {
      none
    }
  })
}

// `origins` has the place that each stage had in the old recipe, so that batches keep their vessels
// when stages are added, removed or reordered.
pub fn Plan.revise_recipe(edit self, id: RecipeId, take recipe: Recipe, origins: [Size?]) {
  require has_sound_limits(recipe, @vessels) and can_be_made(recipe, @vessels)
  claim @recipes.get(id) == recipe
  claim every other, was in old @recipes { other == id or @recipes.get(other) == was }
  claim every other, was in old @batches {
    @batches.get(other) is some(now)
      and (now.recipe, now.due) == (was.recipe, was.due)
      and (was.recipe == id or now.route == was.route)
  }

  for _, edit batch in @batches {
    if batch.recipe != id { continue }
    kept = origins.map(origin => try batch.route.get(try origin))
    batch.route = fit_route(recipe.stages, kept, @vessels)
  }

  @recipes[id] = recipe
}

// Its batches go with it.
pub fn Plan.remove_recipe(edit self, id: RecipeId) {
  claim not @recipes.has(id)
  claim every other, was in old @recipes { other == id or @recipes.get(other) == was }
  claim every other, was in old @batches { was.recipe == id or @batches.get(other) == was }

  @batches.retain((_, batch) => batch.recipe != id)
  @recipes.retain((other, _) => other != id)
}

// Each stage is pinned to the first vessel that can do it. Returns none if the chart is full.
pub fn Plan.add_batch(edit self, recipe: RecipeId, due: Due) -> BatchId? {
  claim every id, batch in old @batches { @batches.get(id) == batch }
  claim (result is none) == (old @batches.size == max_batches or not @recipes.has(recipe))
  claim if result is some(id) {
    not old @batches.has(id)
      and @batches.get(id) is some(it)
      and (it.recipe, it.due) == (recipe, due)
  }

  if @batches.size == max_batches { return none }

  made = try @recipes.get(recipe)
  route = made.stages.map(stage => some(@vessels_for(stage)[0]))
  id = unused_id(@batches)
  @batches[id] = Batch { recipe, due, route }
  id
}

pub fn Plan.remove_batch(edit self, id: BatchId) {
  claim not @batches.has(id)
  claim every other, was in old @batches { other == id or @batches.get(other) == was }

  @batches.retain((other, _) => other != id)
}

pub fn Plan.clear_batches(edit self) { @batches = Map() }

// A time that's outside the week goes to its nearer end.
pub fn Plan.set_due(edit self, id: BatchId, due: Int) {
  claim every other, was in old @batches {
    @batches.get(other) is some(now)
      and now.recipe == was.recipe
      and now.route == was.route
      and now.due == (if other == id { max(0, min(due, minutes_a_week)) } else { was.due })
  }

  if edit @batches.get(id) is some(batch) { batch.due = due.clamp(0, minutes_a_week) }
}

// Pins a stage, or with none makes it first free. Returns false, and changes nothing, if the vessel
// can't do it.
pub fn Plan.set_vessel(edit self, id: BatchId, stage: Int, vessel: VesselId?) -> ignorable Bool {
  claim if not result { identical(self, old self) }
  claim every other, was in old @batches {
    @batches.get(other) is some(now)
      and (now.recipe, now.due) == (was.recipe, was.due)
      and every i, planned in was.route {
        now.route.get(i)
          == some(if result and (other, i) == (id, stage) { vessel } else { planned })
      }
  }

  needed = @recipe_of(id).stages[stage]
  if vessel is some(pin) and not can_do(@vessels, pin, needed) { return false }

  if edit @batches.get(id) is some(batch) { batch.route[stage] = vessel }
  true
}

pub fn Plan.free_every_stage(edit self) {
  claim every id, was in old @batches {
    @batches.get(id) is some(now)
      and (now.recipe, now.due) == (was.recipe, was.due)
      and every planned in now.route { planned is none }
  }

  for _, edit batch in @batches { batch.route = List.filled(batch.route.size, none) }
}

pub fn Plan.has_pins(self) -> Bool {
  @batches.any((_, batch) => batch.route.any(planned => planned is not none))
}

pub fn Plan.with_vessel(self, id: BatchId, stage: Int, vessel: VesselId?) -> Plan {
  var plan = copy self
  plan.set_vessel(id, stage, vessel)
  plan
}
