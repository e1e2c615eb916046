// These compare the picture with the gauge, which shows the noise that decides what's heard. They
// ask for reduced motion, so that no wave or raindrop moves under the pixels that they read.
import test_tabs { BrowserTab, css, wait }
import ../testing/opening { open_page }
import ../testing/playing { swim_to }
import ../testing/reading { color_in_sea, labels }

with test_tabs

const listener_x = 9200

// The song is all high notes, which rain covers best.
fn start_crossing(leg: Size) -> BrowserTab {
  tab = open_page("/?song=777777777777", is_motion_reduced: true)
  tab.click("Begin")
  swim_to(tab, leg)
  tab.click("Dive")
  tab
}

fn decibels(tab: BrowserTab) -> Int {
  reading = tab.texts(css(".gauges dd"))[1]
  reading.strip_suffix(" dB")?.to_int() else panic("\"{reading}\" isn't a noise")
}

// The cloud is darker than the sky, and reaches 900 units to each side of its middle.
fn is_cloud(tab: BrowserTab, x: Int) -> Bool { color_in_sea(tab, F64(x), -285.0).b < 75 }

// Its far side is off the canvas when it's over the listener, so this goes by the near one.
fn middle_of_cloud(tab: BrowserTab) -> Int {
  for x in 3000..10_000 by 20 {
    if is_cloud(tab, x) { return x + 900 }
  }

  panic("there's no cloud")
}

// Rain makes 102 dB overhead, and 8 less for each 300 units that it has still to come or has gone.
test "the squall is as far from the listener as its noise says, and drowns what arrives under it" {
  set_time_limit(5m)
  tab = start_crossing(3)
  wait(8400ms)
  var readings = List<Int>()
  for second in 0..5 {
    distance = (middle_of_cloud(tab) - listener_x).abs()
    expect (decibels(tab) - max(102 - distance * 8 / 300, 62)).abs() <= 2
    readings.push(decibels(tab))

    // The path is open at 10.4 s, and only the rain is in the way.
    if second == 1 { tab.press("space") }
    wait(2s)
  }

  expect readings == [62, 70, 86, 102, 87] and labels(tab)[0] == "drowned by rain"
}

// The night sky has little red in it. This is just above the floe, and clear of the split itself.
fn glow(tab: BrowserTab) -> Int { color_in_sea(tab, F64(listener_x + 100), -75.0).r }

fn peak(readings: [Int]) -> Int {
  readings.find(readings.max() else 0) else panic("there are none")
}

test "a floe glows before each crack is heard, and is brightest when that's loudest" {
  set_time_limit(5m)
  tab = start_crossing(4)
  dark = glow(tab)
  var glows = List<Int>(), noises = List<Int>()
  for _ in 0..114 {
    wait(200ms)
    glows.push(glow(tab) - dark)
    noises.push(decibels(tab))
  }

  // The readings are 200 ms apart, and a crack is heard for 3.6 s.
  var cracks = 0
  for i in 3..noises.size - 6 {
    if noises[i..i + 7].all(noise => noise == 62) { expect glows[i] < 8 }
    if noises[i - 1] > 62 or noises[i] == 62 { continue }

    cracks += 1
    expect glows[i - 3] > 8 and glows[i - 1] > 20
    expect (peak(glows[i..i + 17]) - peak(noises[i..i + 17])).abs() <= 1
  }

  expect cracks == 3
}
