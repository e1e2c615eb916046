import test_tabs { BrowserTab, TestColor, css, wait }
import ./playing { finish_dive, open_game, sing_for, start_diving }

with test_tabs

// The canvas shows 10,000 units across, and 2,400 meters under a sky that takes a fifth of it.
fn color_in_sea(tab: BrowserTab, x: F64, depth: F64) -> TestColor {
  box = tab.bounding_box(css("canvas"))
  tab.color_at(css("canvas"), box.width * x / 10_000.0, box.height * (0.2 + 0.8 * depth / 2400.0))
}

// The water has hardly any red in it, so red shows where something is drawn.
fn most_red(tab: BrowserTab, x: F64, from_depth: Int, to_depth: Int) -> Int {
  var most = 0
  for depth in from_depth..=to_depth by 7 { most = max(most, color_in_sea(tab, x, F64(depth)).r) }
  most
}

test "the whales are drawn at their depths" {
  set_time_limit(3m)
  tab = open_game()
  wait(400ms)
  expect most_red(tab, 9500.0, 780, 820) > 50
  expect most_red(tab, 1200.0, 1180, 1220) < 40

  // The singer is at its deepest after 9.5 s, halfway along its track.
  tab.click("Dive")
  wait(9600ms)
  expect most_red(tab, 1200.0, 1180, 1220) > 50
}

// At 3.2 s the singer is 460 m down, at x = 840. By Snell's law, its level ray turns at 1,240 m,
// half a swing later, and the first note is orange.
test "a note that was heard leaves its path in its own color" {
  set_time_limit(3m)
  tab = start_diving()
  wait(3400ms)
  sing_for(tab, 100ms)
  finish_dive(tab)
  expect most_red(tab, 2450.0, 1150, 1300) > 90
  expect most_red(tab, 2450.0, 900, 1100) < 60
}

// At 6.5 s the singer is 900 m down, at x = 1,079. At 2.5 s, which is too soon, it's 324 m
// down, at x = 784.
test "hints light the track where a note would be heard, and nowhere else" {
  set_time_limit(3m)
  tab = open_game()
  wait(400ms)
  expect most_red(tab, 1079.0, 880, 920) < 120
  tab.click("Hints")
  wait(400ms)
  expect most_red(tab, 1079.0, 880, 920) > 120
  expect color_in_sea(tab, 784.0, 324.0).r < 120
}
