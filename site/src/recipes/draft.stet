// A recipe while it's being typed, when any of it may be missing.
import unicode
import ../rules/plan { Plan }
import ../rules/recipe { HoldLimit, Kind, Name, Paint, Recipe, Stage, max_stages }
import ../rules/units { Length, VesselId }

// `origin` is the place that the stage has in the saved recipe. `hold_limit` is text, since a field
// that's tied to an optional number gives none for a mistake too, and that would mean no limit.
// `unpicked` is the text in the box that finds vessels for `limited_to`.
pub data DraftStage {
  key id: Int,
  origin: Size? = none,
  name: Text = "",
  kind: Kind,
  work: Length? = 60,
  hold_limit: Text = "",
  transfer: Length? = 15,
  limited_to: List<VesselId>? = none,
  unpicked: Text = "",
}

pub data Draft { name: Text, paint: Paint, stages: List<DraftStage> }

pub fn blank(others: [Recipe]) -> Draft {
  paint = Paint.all.first_where(it => others.all(other => other.paint != it)) else :slate
  stages: List<DraftStage> = [
    DraftStage { id: 0, name: "Mix", kind: :mixer },
    DraftStage { id: 1, name: "Hold", kind: :tank },
  ]
  Draft { name: "", paint, stages }
}

pub fn Draft.new(saved: Recipe) -> Draft {
  var stages = List<DraftStage>()
  for id, stage in saved.stages {
    Stage { name, kind, work, hold_limit, transfer, limited_to } = stage
    typed = hold_limit.map(minutes => "{minutes}") else ""
    stages.push(DraftStage {
      id,
      origin: id,
      name,
      kind,
      work,
      hold_limit: typed,
      transfer,
      limited_to,
    })
  }

  Draft { name: saved.name, paint: saved.paint, stages }
}

pub fn DraftStage.set_kind(edit self, kind: Kind) {
  if kind != @kind { @limited_to = none }
  @kind = kind
}

// A new stage is in the other kind of vessel from the last, as it most often is.
pub fn Draft.add_stage(edit self) {
  id = (@stages.map(stage => stage.id).max() else 0) + 1
  @stages.push(DraftStage { id, kind: if @stages.last()?.kind == :mixer { :tank } else { :mixer } })
}

fn read_limit(text: Str) -> HoldLimit? {
  typed = text.trim()
  minutes = try typed.replace(",", "").to_int()
  if typed.has(',') and typed != minutes.with_commas() { return none }
  HoldLimit.of(minutes)
}

pub fn DraftStage.has_mistyped_limit(self) -> Bool {
  not @hold_limit.is_blank() and read_limit(@hold_limit) is none
}

fn DraftStage.typed_vessel(self, plan: Plan) -> VesselId? {
  id = try plan.vessel_named(@unpicked)
  if plan.vessel(id).kind == @kind { id } else { none }
}

pub fn DraftStage.has_stray_text(self, plan: Plan) -> Bool {
  not unicode.trim(@unpicked).is_empty() and @typed_vessel(plan) is none
}

// A vessel's whole name counts as picked.
fn DraftStage.allowed(self, plan: Plan) -> List<VesselId>? {
  typed = @typed_vessel(plan) else return @limited_to
  picked = @limited_to else []
  if picked.has(typed) { picked } else { picked + [typed] }
}

// Another tab can change the plant while a recipe is being typed.
pub fn DraftStage.has_lost_a_vessel(self, plan: Plan) -> Bool {
  (@limited_to else []).any(id => plan.vessels.get(id)?.kind != @kind)
}

pub fn DraftStage.has_none_in_service(self, plan: Plan) -> Bool {
  (@allowed(plan) else plan.vessels_of(@kind)).all(id => plan.is_out_of_service(id))
}

pub fn Draft.finish(self, plan: Plan) -> Recipe? {
  var stages = List<Stage>()
  for stage in @stages {
    if stage.has_mistyped_limit() or stage.has_lost_a_vessel(plan) { return none }
    if stage.has_stray_text(plan) or stage.has_none_in_service(plan) { return none }
    stages.push(Stage {
      name: try Name.of(stage.name.trim()),
      kind: stage.kind,
      work: try stage.work,
      hold_limit: read_limit(stage.hold_limit),
      transfer: try stage.transfer,
      limited_to: stage.allowed(plan),
    })
  }

  if not (1 <= stages.size <= max_stages) { return none }
  Recipe { name: try Name.of(@name.trim()), paint: @paint, stages }
}
