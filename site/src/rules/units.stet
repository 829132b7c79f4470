// Minutes since the first shift began.
pub type Minute = Int

pub type VesselId = Int
pub type BatchId = Int
pub type RecipeId = Int

pub const minutes_a_day = 24 * 60
pub const minutes_a_week = 7 * minutes_a_day

// How long some work or a transfer takes. Nothing is instant, which is why vessels can't trade.
pub type Length = Int where 1 <= it <= minutes_a_week, "Enter 1 to 10,080 minutes."

// A span includes `from` and leaves out `to`, so one may begin just as another ends.
pub data Span { from: Minute, to: Minute }

pub fn Span.minutes(self) -> Int { @to - @from }

pub fn Span.has(self, minute: Minute) -> Bool { @from <= minute < @to }
