// A recipe while it's being typed, when any of it may be missing.
import unicode
import ../rules/plan { Plan }
import ../rules/recipe { HoldLimit, Kind, Name, Paint, Recipe, Stage, max_stages }
import ../rules/units { Length, VesselId }

// `origin` is the place that the stage has in the saved recipe. `hold_limit` is text, since a field
// that's tied to an optional number gives none for a mistake too, and that would keep for good.
// `unpicked` is the text in the box that finds vessels for `limited_to`.
pub data DraftStage {
  key id: Int,
  origin: Size? = none,
  name: Text = "",
  kind: Kind,
  work: Length? = 60,
  hold_limit: Text = "",
  transfer: Length? = 15,
  limited_to: List<VesselId>? = none,
  unpicked: Text = "",
}

pub data Draft { name: Text, paint: Paint, stages: List<DraftStage> }

pub fn blank(others: [Recipe]) -> Draft {
  paint = Paint.all.first_where(it => others.all(other => other.paint != it)) else :slate
  stages: List<DraftStage> = [
    DraftStage { id: 0, name: "Mix", kind: :mixer },
    DraftStage { id: 1, name: "Hold", kind: :tank },
  ]
  Draft { name: "", paint, stages }
}

pub fn Draft.new(saved: Recipe) -> Draft {
  var stages = List<DraftStage>()
  for id, stage in saved.stages {
    Stage { name, kind, work, hold_limit, transfer, limited_to } = stage
    typed = hold_limit.map(minutes => "{minutes}") else ""
    stages.push(DraftStage {
      id,
      origin: id,
      name,
      kind,
      work,
      hold_limit: typed,
      transfer,
      limited_to,
    })
  }

  Draft { name: saved.name, paint: saved.paint, stages }
}

pub fn DraftStage.set_kind(edit self, kind: Kind) {
  if kind != @kind { @limited_to = none }
  @kind = kind
}

// A new stage is in the other kind of vessel from the last, as it most often is.
pub fn Draft.add_stage(edit self) {
  id = (@stages.map(stage => stage.id).max() else 0) + 1
  @stages.push(DraftStage { id, kind: if @stages.last()?.kind == :mixer { :tank } else { :mixer } })
}

fn read_hold_limit(text: Str) -> HoldLimit? {
  typed = text.trim()
  minutes = try typed.replace(",", "").to_int()
  if typed.has(',') and typed != minutes.with_commas() { return none }
  HoldLimit.of(minutes)
}

pub fn DraftStage.has_mistyped_hold_limit(self) -> Bool {
  not @hold_limit.is_blank() and read_hold_limit(@hold_limit) is none
}

fn DraftStage.typed_vessel(self, plan: Plan) -> VesselId? {
  id = try plan.vessel_named(@unpicked)
  if plan.vessel(id).kind == @kind { id } else { none }
}

fn DraftStage.has_stray_text(self, plan: Plan) -> Bool {
  not unicode.trim(@unpicked).is_empty() and @typed_vessel(plan) is none
}

// A vessel's whole name counts as picked.
fn DraftStage.allowed(self, plan: Plan) -> List<VesselId>? {
  typed = @typed_vessel(plan) else return @limited_to
  picked = @limited_to else []
  if picked.has(typed) { picked } else { picked + [typed] }
}

// Another tab can change the plant while a recipe is being typed.
fn DraftStage.has_lost_a_vessel(self, plan: Plan) -> Bool {
  (@limited_to else []).any(id => plan.vessels.get(id)?.kind != @kind)
}

fn DraftStage.has_none_in_service(self, plan: Plan) -> Bool {
  (@allowed(plan) else plan.vessels_of(@kind)).all(id => plan.is_out_of_service(id))
}

// Why a draft can't be saved. Each Size is a stage's place. `bad_number` is for a time that's blank
// or out of range, or for too many stages or too few.
pub type Refusal =
  | stray_text(List<Size>)
  | lost_vessel(Size)
  | none_in_service(Size)
  | mistyped_hold_limit(Size)
  | bad_name
  | bad_number

// If several things are wrong, this fails with the first that it checks.
pub fn Draft.finish(self, plan: Plan) -> Recipe {
  var strays = List<Size>()
  for place, stage in @stages {
    if stage.has_stray_text(plan) { strays.push(place) }
  }

  if not strays.is_empty() { fail Refusal.stray_text(strays) }
  if @stages.find_where(stage => stage.has_lost_a_vessel(plan)) is some(place) {
    fail Refusal.lost_vessel(place)
  }

  if @stages.find_where(stage => stage.has_none_in_service(plan)) is some(place) {
    fail Refusal.none_in_service(place)
  }

  if @stages.find_where(stage => stage.has_mistyped_hold_limit()) is some(place) {
    fail Refusal.mistyped_hold_limit(place)
  }

  name = read_name(@name)
  stages = @stages.map(stage => Stage {
    name: read_name(stage.name),
    kind: stage.kind,
    work: stage.work else fail Refusal.bad_number,
    hold_limit: read_hold_limit(stage.hold_limit),
    transfer: stage.transfer else fail Refusal.bad_number,
    limited_to: stage.allowed(plan),
  })

  if not (1 <= stages.size <= max_stages) { fail Refusal.bad_number }
  Recipe { name, paint: @paint, stages }
}

fn read_name(text: Str) -> Name { Name.of(text.trim()) else fail Refusal.bad_name }
