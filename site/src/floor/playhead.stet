// The minute that the floor shows, and that the chart marks.
import ../chart/layout { horizon_for }
import ../rules/units { Minute }
import ../shown
import ./scene

// A whole chart plays in this many milliseconds, however long it is.
const play_time = 24_000.0

// This is none until someone moves the playhead, which meanwhile rests on the worst moment.
var position: F64? = none
pub var is_playing = false

pub live end = horizon_for(shown.resting_plan, shown.resting_outcome)

pub live minute =
  (@position else F64(scene.telling_minute(shown.resting_outcome))).to_int_clamped(0, @end)

pub fn move_to(target: Minute) {
  @is_playing = false
  @position = F64(target)
}

pub fn reset() {
  @is_playing = false
  @position = none
}

pub fn play_or_pause() {
  if @position is none or @minute == @end { @position = 0.0 }
  @is_playing = not @is_playing
}

task play {
  run while @is_playing

  var last_frame = await Window.next_frame()
  while @minute < @end {
    now = await Window.next_frame()

    // A hidden tab gets no frames, and shouldn't jump ahead when it's shown again.
    @position = (@position else 0.0) + min(now - last_frame, 250.0) * F64(@end) / play_time
    last_frame = now
  }

  @is_playing = false
}
