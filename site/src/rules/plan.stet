// Everything that the engineer decides: the plant, the recipes and the batches. No time but a
// batch's earliest start is kept here, since the rest are worked out. This file has the Plan and
// its lookups, and its parts in edits/ change it.
import json { Json }
import unicode
import ./promises { is_able, planned_vessels }
import ./recipe { Kind, Name, Recipe, Stage }
import ./units { BatchId, RecipeId, VesselId, minutes_a_week }

part edits/batches
part edits/recipes
part edits/vessels
part edits/withdrawing
part proofs/plan

// These limits keep the chart readable, and quick enough to work out again during a drag.
pub const max_vessels = 16
pub const max_batches = 40

pub type Pumps = Int where 1 <= it <= 4
pub type Due = Int where 0 <= it <= minutes_a_week

pub data Vessel { name: Name, kind: Kind, in_service: Bool = true }

// `route` has the vessel that each of the recipe's stages is pinned to, or none if it's first free.
pub data Batch { recipe: RecipeId, due: Due, route: List<VesselId?> }

fn can_do(vessels: Map<VesselId, Vessel>, id: VesselId, stage: Stage) -> Bool {
  vessels.get(id) is some(vessel)
    and vessel.in_service
    and vessel.kind == stage.kind
    and (stage.limited_to?.has(id) else true)
}

// Each stage has a vessel in service that can do it.
pub fn can_be_made(recipe: Recipe, vessels: Map<VesselId, Vessel>) -> Bool {
  recipe.stages.all(stage => vessels.any((id, _) => can_do(vessels, id, stage)))
}

// Each limit has some vessels, which exist and are of its stage's kind.
pub fn has_sound_limits(recipe: Recipe, vessels: Map<VesselId, Vessel>) -> Bool {
  recipe.stages.all(stage => {
    if stage.limited_to is some(limit) {
      limit.size > 0 and limit.all(id => vessels.get(id)?.kind == stage.kind)
    } else {
      true
    }
  })
}

fn suits(route: [VesselId?], stages: [Stage], vessels: Map<VesselId, Vessel>) -> Bool {
  route.size == stages.size and every i in 0..route.size {
    if route[i] is some(id) { can_do(vessels, id, stages[i]) } else { true }
  }
}

pub type Plan {
  pub readonly vessels: Map<VesselId, Vessel>,
  pub readonly pumps: Pumps,
  pub readonly recipes: Map<RecipeId, Recipe>,
  pub readonly batches: Map<BatchId, Batch>,
}
  // Every stage of every batch is first free, or is pinned to a vessel that can do it.
  claim every _, batch in @batches {
    @recipes.get(batch.recipe) is some(recipe) and suits(batch.route, recipe.stages, @vessels)
  }
  // No stage is left with only vessels that are out of service.
  // allow(slow-guard): it tries at most 16 vessels for each stage.
  claim every _, recipe in @recipes { can_be_made(recipe, @vessels) }
  // There's a mixer, a tank and each vessel that a limit names.
  // allow(slow-guard): it looks up each vessel that a limit names just once.
  claim every _, recipe in @recipes { has_sound_limits(recipe, @vessels) }
  claim @vessels.any((_, vessel) => vessel.kind == :mixer)
  claim @vessels.any((_, vessel) => vessel.kind == :tank)
  claim @vessels.size <= max_vessels and @batches.size <= max_batches

pub Plan is Json

// Use this to ask whether a plan has changed. == ignores a Map's order, and the vessels' order
// decides which one a first-free stage takes.
pub fn Plan.is_same_as(self, other: Plan) -> Bool {
  claim result == identical(self, other)

  proof maps_go_by_entries()
  self == other
    and @vessels.keys() == other.vessels.keys()
    and @recipes.keys() == other.recipes.keys()
    and @batches.keys() == other.batches.keys()
}

pub fn Plan.new() -> Plan {
  var vessels = Map<VesselId, Vessel>()
  vessels[1] = Vessel { name: "Mixer 1", kind: :mixer }
  vessels[2] = Vessel { name: "Tank 1", kind: :tank }
  Plan { vessels, pumps: 1, recipes: Map(), batches: Map() }
}

fn unused_id<T>(items: Map<Int, T>) -> Int {
  claim not items.has(result)

  if (items.keys().max() else 0).checked_add(1) is some(next) { return next }

  // An opened file has used the highest number that there is.
  var id = 1
  while items.has(id) { id += 1 }
  id
}

pub fn Plan.vessel(self, id: VesselId) -> read Vessel {
  @vessels.get(id) else panic("there's no such vessel")
}

pub fn Plan.batch(self, id: BatchId) -> read Batch {
  @batches.get(id) else panic("there's no such batch")
}

pub fn Plan.recipe_of(self, batch: BatchId) -> read Recipe {
  @recipes.get(@batch(batch).recipe) else panic("there's no such recipe")
}

pub fn Plan.vessels_of(self, kind: Kind) -> List<VesselId> {
  @vessels.keys().filter(id => @vessels.get(id)?.kind == kind)
}

// The vessels that can do a stage, from the top of the chart down.
pub fn Plan.vessels_for(self, stage: Stage) -> List<VesselId> {
  @vessels.keys().filter(id => can_do(@vessels, id, stage))
}

// The vessels that a batch's stage may take. There are none after its last.
pub fn Plan.would_do(self, id: BatchId, stage: Int) -> List<VesselId> {
  require @batches.has(id)
  claim result == planned_vessels(self, id, stage)
  claim (result.size > 0) == (0 <= stage < @batches[id].route.size)
  claim never panics

  planned = @batch(id).route.get(stage) else return []
  if planned is some(pin) { return [pin] }

  needed = @recipe_of(id).stages[stage]
  @vessels_for(needed)
}

pub fn Plan.is_out_of_service(self, id: VesselId) -> Bool { @vessels.get(id)?.in_service == false }

pub fn Plan.is_first_free(self, id: BatchId, stage: Int) -> Bool { @batch(id).route[stage] is none }

pub fn Plan.last_due(self) -> Int { @batches.values().map(batch => batch.due).max() else 0 }

pub fn Plan.has_pins(self) -> Bool {
  @batches.any((_, batch) => batch.route.any(planned => planned is not none))
}

pub fn Plan.vessel_named(self, name: Str) -> VesselId? {
  @vessels.keys().first_where(id => unicode.name_key(@vessel(id).name) == unicode.name_key(name))
}

// No edit makes one of these, but a file that was written by hand can have one.
pub fn Plan.repeated_name(self) -> Name? {
  for id, vessel in @vessels {
    if @vessel_named(vessel.name) != id { return vessel.name }
  }

  none
}
