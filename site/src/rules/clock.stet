// Minutes as people read them. Minute 0 is 06:00 on day 1.
import ./units { Minute, minutes_a_day }

const shift_start = 6 * 60

pub fn day(minute: Minute) -> Int { (minute + shift_start) / minutes_a_day + 1 }

pub fn time_of_day(minute: Minute) -> Text {
  since_midnight = (minute + shift_start) % minutes_a_day
  "{(since_midnight / 60).zero_pad(2)}:{(since_midnight % 60).zero_pad(2)}"
}

// The day is left out while it's the first.
pub fn moment(minute: Minute) -> Text {
  if day(minute) == 1 { time_of_day(minute) } else { "{time_of_day(minute)} day {day(minute)}" }
}

// Reads a time such as "08:15". On day 1, a time before the first shift means that night.
pub fn read(on_day: Int, text: Str) -> Minute? {
  (hours, some(minutes)) = text.cut(':') else return none
  since_midnight = (try hours.to_int()) * 60 + (try minutes.to_int())
  minute = (on_day - 1) * minutes_a_day + since_midnight - shift_start
  if minute < 0 { minute + minutes_a_day } else { minute }
}

pub fn length(minutes: Int) -> Text {
  if minutes < 60 { return "{minutes} min" }
  if minutes % 60 == 0 { "{minutes / 60} h" } else { "{minutes / 60} h {minutes % 60} min" }
}

expect [0, 125, 1079, 1080].map(moment) == ["06:00", "08:05", "23:59", "00:00 day 2"]
expect [0, 59, 60, 135].map(length) == ["0 min", "59 min", "1 h", "2 h 15 min"]
expect read(1, "") is none

test "a time reads back" (minute: u16) {
  expect read(day(minute), time_of_day(minute)) == Int(minute)
}

test "every time is read as it's typed, on its own day unless that's before the plan starts" {
  for on_day in 1..=8 {
    for hour in 0..24 {
      for minutes in 0..60 {
        typed = "{hour.zero_pad(2)}:{minutes.zero_pad(2)}"
        minute = read(on_day, typed) else panic("it isn't read")
        expect minute >= 0 and time_of_day(minute) == typed
        expect day(minute) == if on_day == 1 and hour < 6 { 2 } else { on_day }
      }
    }
  }
}
