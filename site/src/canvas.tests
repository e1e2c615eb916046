import test_tabs { BrowserTab, TestColor, css, wait }
import ./rules/atlantic
import ./rules/rays { Ray }
import ./testing/opening { open_game, open_page, start_diving }
import ./testing/playing { become, dive_and_sing, finish_dive, send_two_notes, sing_for, swim_to }
import ./testing/reading { color_in_sea, labels }

with test_tabs

// The water has hardly any red in it, so red shows where something is drawn.
fn most_red(tab: BrowserTab, x: F64, from_depth: Int, to_depth: Int) -> Int {
  var most = 0
  for depth in from_depth..=to_depth by 7 { most = max(most, color_in_sea(tab, x, F64(depth)).r) }
  most
}

test "the whales are drawn at their depths" {
  set_time_limit(3m)
  tab = open_game()
  wait(400ms)
  expect most_red(tab, 9500.0, 780, 820) > 50
  expect most_red(tab, 1200.0, 1180, 1220) < 40

  // The singer is at its deepest after 9.5 s, halfway along its track.
  tab.click("Dive")
  wait(9600ms)
  expect most_red(tab, 1200.0, 1180, 1220) > 50
}

// At 3.2 s the singer is 460 m down, at x = 840. By Snell's law, its level ray turns at 1,240 m,
// half a swing later, and the first note is orange.
test "a note that was heard leaves its path in its own color" {
  set_time_limit(3m)
  tab = start_diving()
  wait(3400ms)
  sing_for(tab, 100ms)
  finish_dive(tab)
  expect most_red(tab, 2450.0, 1150, 1300) > 90
  expect most_red(tab, 2450.0, 900, 1100) < 60
}

// At 6.5 s the singer is 900 m down, at x = 1,079. At 2.5 s, which is too soon, it's 324 m
// down, at x = 784.
test "with hints on, the gold lights the track where a note would be heard, and nowhere else" {
  set_time_limit(3m)
  tab = open_game()
  wait(400ms)
  expect most_red(tab, 1079.0, 880, 920) < 120
  tab.click("Hints")
  wait(400ms)
  expect most_red(tab, 1079.0, 880, 920) > 120
  expect color_in_sea(tab, 784.0, 324.0).r < 120
}

// From the surface, the rays plunge into the seabed. At 5 s the singer is in the channel, and they
// stay within 150 m of its middle all the way.
test "the faint rays follow the singer, and light the hoop when they reach it" {
  set_time_limit(3m)
  tab = open_game()
  wait(400ms)
  (bare_channel, dark_hoop) = (most_red(tab, 5600.0, 650, 950), most_red(tab, 9200.0, 620, 660))
  tab.click("Dive")
  wait(5200ms)
  expect most_red(tab, 5600.0, 650, 950) > bare_channel + 20
  expect most_red(tab, 9200.0, 620, 660) > dark_hoop + 40
}

fn is_rock(color: TestColor) -> Bool { color.b < color.r + 45 and color.r > 15 }

test "each sea is drawn with its own seabed, and a ship is over the listener when it's loudest" {
  set_time_limit(3m)
  tab = open_game()
  wait(400ms)
  expect not is_rock(color_in_sea(tab, 5400.0, 900.0))
  dive_and_sing(tab, after: 3400ms, singing: 6s)
  become(tab, "Cahow")
  wait(400ms)
  expect is_rock(color_in_sea(tab, 5400.0, 900.0)) and not is_rock(color_in_sea(tab, 5400.0, 650.0))

  dive_and_sing(tab, after: 7s, singing: 6s)
  become(tab, "Pico")
  tab.click("Dive")

  // The first ship's dark hull goes from x = 6,350 to the listener in 9.5 s, against a red sky.
  wait(200ms)
  expect color_in_sea(tab, 6400.0, -15.0).r < 70 and color_in_sea(tab, 9200.0, -40.0).r > 120
  wait(9200ms)
  expect color_in_sea(tab, 9200.0, -15.0).r < 70 and color_in_sea(tab, 6000.0, -40.0).r > 120
}

fn surface_colors(tab: BrowserTab) -> List<TestColor> {
  List.filled_by(20, i => color_in_sea(tab, 3000.0 + 200.0 * F64(i), 0.0))
}

test "with reduced motion the waves keep still, and the camera cuts to the next sea" {
  set_time_limit(3m)
  is_reduced = each(true, false)
  tab = open_page("/", is_motion_reduced: is_reduced)
  tab.click("Begin")
  wait(400ms)
  waves = surface_colors(tab)
  wait(1s)
  expect (surface_colors(tab) == waves) == is_reduced

  tab.click("Dive")
  send_two_notes(tab, 0)
  tab.click("Become Cahow")
  wait(400ms)
  expect is_rock(color_in_sea(tab, 5400.0, 900.0)) == is_reduced
}

// The colors along the last stretch of a ray that passes the listener, clear of the whale's tail.
fn colors_at_far_edge(tab: BrowserTab, ray: Ray) -> List<TestColor> {
  (from, to) = (ray.path[ray.path.size - 3], ray.end)
  List.filled_by(20, i => {
    share = F64(i) / 20.0
    x = curve.mix(F64(from.x), F64(to.x), share)
    color_in_sea(tab, x, curve.mix(F64(from.depth), F64(to.depth), share))
  })
}

// Sings one note in the shipping lane, and compares the chart with that of a dive that had none.
test "a note is drawn going past the listener only if that's how it was lost" {
  set_time_limit(5m)
  tab = open_page("/", is_motion_reduced: true)
  tab.click("Begin")
  swim_to(tab, 2)
  for (ms, fate) in [(2000, "passed out of earshot"), (4800, "drowned by a ship")] {
    middle = atlantic.route[2].rays_at(ms)[3]
    expect middle.ending == :astray

    var charts = List<List<TestColor>>()
    for is_sung in [false, true] {
      tab.click(if tab.is_visible("Dive again") { "Dive again" } else { "Dive" })
      wait(Duration.from_ms(ms))
      if is_sung { tab.press("space") }
      wait(30s)
      tab.resize(1280, 800)
      wait(200ms)
      charts.push(colors_at_far_edge(tab, middle))
      tab.resize(500, 640)
    }

    expect labels(tab)[0] == fate
    expect (charts[0] != charts[1]) == (fate == "passed out of earshot")
  }
}
