// The buttons that bring back the first screen put the song's controls under the pointer.
import test_tabs { BoundingBox, BrowserTab, css, wait }
import ./testing/opening { Pointer, middle, open_page, press_at, window_sizes }
import ./testing/playing { cross_with_two_notes, swim_to }
import ./testing/reading { heading, labels, wide_notes }

with test_tabs

const own_song = "/?song=201231201320"

fn finish_journey(tab: BrowserTab) {
  tab.click("Begin")
  cross_with_two_notes(tab)
  wait(1s)
}

test "a double tap or click on Sing again leaves the song alone, and a later one moves a note" {
  set_time_limit(5m)
  pointer = each(Pointer.finger, Pointer.mouse)
  tab = open_page(own_song)
  pitches = labels(tab)
  finish_journey(tab)
  tab.resize(667, 375)
  spot = middle(tab.bounding_box("Sing again"))
  press_at(tab, pointer, spot)
  wait(250ms)
  press_at(tab, pointer, spot)
  wait(1s)
  expect heading(tab) == "Choose a song" and tab.address() == own_song
  expect labels(tab) == pitches and wide_notes(tab) == [4, 8, 12]

  press_at(tab, pointer, spot)
  expect labels(tab)[..11] == pitches[..11] and labels(tab)[11] != pitches[11]
}

// The first lands on a note, and the second on a preset.
test "a double tap on Yes, start over leaves the song alone, even if the second tap is slow" {
  set_time_limit(5m)
  (width, height, down) = each((568, 320, 0.9), (320, 568, 0.2))
  tab = open_page(own_song)
  tab.click("Begin")
  swim_to(tab, 1)
  tab.resize(width, height)
  tab.click("Start over")
  wait(1s)
  box = tab.bounding_box("Yes, start over")
  spot = (middle(box).0, box.y + box.height * down)
  press_at(tab, :finger, spot)
  wait(450ms)
  press_at(tab, :finger, spot, held: 100ms)
  wait(1s)
  expect heading(tab) == "Choose a song" and tab.address() == own_song
}

// Plays until `button` is there to bring back the first screen.
fn play_until(tab: BrowserTab, button: Str) {
  match button {
    "Start over" => tab.click("Begin")
    "Yes, start over" => {
      tab.click("Begin")
      swim_to(tab, 1)
      tab.click("Start over")
    }
    else => finish_journey(tab)
  }

  wait(1s)
}

// The pitches and the lengths, as the first screen and its address have them.
fn song_shown(tab: BrowserTab) -> (List<Text>, List<Int>, Text) {
  (labels(tab), wide_notes(tab), Text(tab.address().cut_text("&ocean=").0))
}

// A point on each note, number and preset that reaches into `area`.
fn song_controls_in(tab: BrowserTab, area: BoundingBox) -> List<(F64, F64)> {
  tab.bounding_boxes(css(".composer input, .lengths button, .presets button"))
    .filter(box => box.overlaps(area))
    .map(box => (middle(box).0, box.y + 2.0))
}

// No time passes in a resize or a press, so one return to the first screen serves for every size.
// Start over has none of the song's controls under it, so after that they're all tried.
test "wherever a second tap lands, at any size and after any way back, the song stays" {
  set_time_limit(10m)
  button = each("Start over", "Yes, start over", "Sing again", "New ocean")
  tab = open_page("{own_song}&beats=211211221112")
  before = song_shown(tab)
  play_until(tab, button)
  var areas = List<BoundingBox>()
  for (width, height) in window_sizes {
    tab.resize(width, height)
    box = tab.bounding_box(if button == "Start over" { css(".game") } else { button })

    // A finger can stray this far from its first tap.
    areas.push(BoundingBox {
      x: box.x - 20.0,
      y: box.y - 20.0,
      width: box.width + 40.0,
      height: box.height + 40.0,
    })
  }

  tab.tap(button)
  wait(250ms)
  var presses = 0
  for i, (width, height) in window_sizes {
    tab.resize(width, height)
    for spot in song_controls_in(tab, areas[i]) {
      press_at(tab, :finger, spot)
      presses += 1
    }

    expect song_shown(tab) == before
  }

  wait(1s)
  expect presses > 0 and song_shown(tab) == before
}

test "a press changes the song just if it begins over half a second after the click, however long it lasts" {
  set_time_limit(10m)
  (pointer, control) =
    (each(Pointer.finger, Pointer.mouse), each("Pitch of note 12", "Long note 1", "Breach"))
  tab = open_page(own_song)
  for gap in [0ms, 250ms, 490ms, 510ms] {
    for held in [0ms, 100ms, 600ms] {
      tab.visit(own_song)
      tab.set_frame_rate(5)
      before = song_shown(tab)
      spot = middle(tab.bounding_box(control))
      play_until(tab, "Start over")
      press_at(tab, pointer, middle(tab.bounding_box("Start over")))
      wait(gap)
      press_at(tab, pointer, spot, held)
      wait(1s)
      expect (gap, held, song_shown(tab) != before) == (gap, held, gap > 500ms)
    }
  }
}

test "a drag that begins too soon moves nothing" {
  set_time_limit(3m)
  tab = open_page(own_song)
  before = song_shown(tab)
  (x, y) = middle(tab.bounding_box("Pitch of note 12"))
  play_until(tab, "Start over")
  tab.click("Start over")
  wait(400ms)
  if each(true, false) {
    tab.finger_down(css(".game"), x, y)
    wait(1s)
    tab.finger_move(css(".game"), x, y - 30.0)
    tab.finger_up()
  } else {
    tab.point_at(css(".game"), x, y)
    tab.pointer_down()
    wait(1s)
    tab.point_at(css(".game"), x, y - 30.0)
    tab.pointer_up()
  }

  expect song_shown(tab) == before
}

test "keys change the song at once, and so does a click if a key brought back the first screen" {
  set_time_limit(3m)
  tab = open_page(own_song)
  play_until(tab, "Start over")
  tab.click("Start over")
  tab.press_in("Pitch of note 12", "up")
  tab.press_in("Long note 1", "space")
  expect labels(tab)[11] == "low C" and wide_notes(tab) == [1, 4, 8, 12]

  play_until(tab, "Start over")
  tab.press_in("Start over", "enter")
  tab.click("Long note 2")
  expect wide_notes(tab) == [1, 2, 4, 8, 12]
}

test "the first screen's other buttons work at once" {
  set_time_limit(3m)
  tab = open_page(own_song)
  play_until(tab, "Start over")
  tab.tap("Start over")
  tab.tap("Listen")
  tab.tap("Copy a link")
  expect tab.is_visible("Stop") and (tab.copied() else "").ends_with(own_song)
}
