import ./units { Length, VesselId, minutes_a_week }

pub const max_stages = 8

pub table Kind | label: Str {
  mixer        | "Mixer"
  tank         | "Tank"
}

// `ink` is a color of text that can be read on the paint.
pub table Paint | label: Str  | color: Literal | ink: Literal {
  oxide         | "Oxide red" | "#b9553a"      | "#fff"
  ochre         | "Ochre"     | "#e5b143"      | "#241a02"
  sage          | "Sage"      | "#9dbb86"      | "#14200b"
  viridian      | "Viridian"  | "#1f8070"      | "#fff"
  sky           | "Sky"       | "#86c1e3"      | "#082130"
  cobalt        | "Cobalt"    | "#3866c2"      | "#fff"
  violet        | "Violet"    | "#8058ad"      | "#fff"
  rose          | "Rose"      | "#e9a0b0"      | "#320c15"
  ivory         | "Ivory"     | "#ddd0b0"      | "#262010"
  slate         | "Slate"     | "#66717f"      | "#fff"
}

// Ivory is too pale to be seen in thin stripes on a light page.
pub fn Paint.hatch_color(self) -> Literal {
  if self == :ivory { "light-dark(#98834d, #ddd0b0)" } else { @color }
}

pub type Name = Text
  where not it.is_blank() and it.char_count() <= 40, "Enter a name of up to 40 letters."

pub type HoldLimit = Int
  where 0 <= it <= minutes_a_week, "Enter 0 to 10,080 minutes, or leave it blank."

// `hold_limit` is how long the mix keeps once its work is done, and is none if it keeps for good.
// `limited_to` has the only vessels that can do it, and is none if any of its kind can.
pub data Stage {
  name: Name,
  kind: Kind,
  work: Length,
  hold_limit: HoldLimit?,
  transfer: Length,
  limited_to: List<VesselId>? = none,
}

pub data Recipe { name: Name, paint: Paint, stages: List<Stage> }
  where 1 <= stages.size <= max_stages

// How long a batch takes if it's pumped after every stage and never has to wait.
pub fn Recipe.unhindered_minutes(self) -> Int {
  @stages.sum(stage => Int(stage.work) + stage.transfer)
}
