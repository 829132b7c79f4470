import test_tabs { css, wait }
import ../fixtures/builders { at, with_vessel_out }
import ../fixtures/plans {
  circle_of_three, queue_for_the_tank, reds_sharing_tanks, three_whites_for_two_pumps,
}
import ../pages { drawn_over, open_with, pixels_a_minute }

with test_tabs

test "the floor opens on the circle" {
  tab = open_with(circle_of_three())
  expect tab.is_visible("On the floor at 06:45")
  expect tab.texts(css("#floor .batch")) == ["B1", "B3", "B2"]
  expect tab.count(css("#floor .circular")) == 3

  tab.type("Time", "44")
  expect tab.count(css("#floor .wait")) == 2 and tab.count(css("#floor .circular")) == 0
}

test "pressing the axis shows the floor at that time" {
  tab = open_with(queue_for_the_tank())
  tab.point_at(css(".axis"), 115.0 * pixels_a_minute(tab), 5.0)
  tab.pointer_down()
  tab.pointer_up()
  tab.point_at(css(".axis"), 10.0, 5.0)
  expect tab.texts(css("#floor .caption")) == ["empty", "emptying", "filling", "1 of 3"]
  expect drawn_over(tab, ".playhead").0 == 115

  // Mixer 2's column is at 156, and Tank 1's is at 260.
  expect tab.attribute(css(".stream"), "d") == "M 156 172 V 188 H 260 V 172"

  // Two minutes into the transfer, the mixer is still 80% full and the tank is 20% full.
  tab.type("Time", "112")
  levels = [2, 3].map(nth => tab.attribute(css(":nth-child({nth} of .vessel) .mix"), "style"))
  expect levels == ["--room: 32%;", "--room: 83%;"]

  tab.type("Time", "60")
  expect tab.attribute(css(".wait path"), "d") == "M 178 76 C 178 24 238 24 238 68"
}

test "playing runs from the start, pauses, and stops at the end" {
  tab = open_with(queue_for_the_tank())
  tab.set_frame_rate(4)
  tab.click("Play")
  wait(1s)
  tab.click("Pause")
  wait(5s)
  expect tab.texts(css("#floor .caption")) == ["Mix", "Mix", "empty", "0 of 3"]
  tab.click("Play")
  wait(25s)
  expect tab.is_visible("On the floor at 12:00")
    and tab.is_visible("Play")
    and tab.is_visible("3 of 3")
}

test "a vessel that's out of service stays on the floor, marked, and no wait points to it" {
  tab = open_with(with_vessel_out(reds_sharing_tanks(3), "Tank 1"))
  expect tab.texts(css("#floor .out text")) == ["Tank 1", "out of service"]
  expect tab.texts(css("#floor .caption"))
    == ["held too long", "empty", "out of service", "Rest", "Rest", "0 of 3"]
  expect tab.count(css("#floor .wait")) == 2
}

test "a long caption is cut, and a mix that only waits for a pump says so" {
  tab = open_with(three_whites_for_two_pumps())
  tab.type("Time", "{at("06:30")}")
  expect tab.texts(css("#floor .vessel .caption"))
    == ["High-speed di…", "High-speed di…", "High-speed di…", "empty"]
  tab.type("Time", "{at("06:57")}")
  expect tab.texts(css("#floor .vessel .caption"))
    == ["emptying", "emptying", "needs a pump", "empty"]
}
