import test_tabs { BoundingBox, BrowserTab, css, open_blank_tab, role, wait }
import ./sound/speaker { Speaker }
import ./testing/listening { SilentSpeaker, sung_during }
import ./testing/opening { open_game, open_page }
import ./testing/playing { cross_safely, cross_the_ocean }
import ./testing/reading { chosen, heading, labels, tally }

const whole_song = [1, 2, 3, 4, 5, 6, 7, 8, 9, 10, 11, 12]
const survivors = [5, 6, 7, 8]

// Getting to the end is slow, so one journey serves for all of these checks.
test "the finale shows and plays the original beside what crossed"
    with test_tabs, Speaker = SilentSpeaker {} {
  set_time_limit(5m)
  tab = open_game()
  cross_the_ocean(tab)
  tab.set_frame_rate(1)
  check_figures(tab)
  check_opening_recital(tab)
  check_play_buttons(tab)
  check_starting_over(tab)
}

fn check_figures(tab: BrowserTab) {
  expect heading(tab) == "4 of 12 notes crossed the ocean"
  expect tab.texts(css(".legs li")) == [
    "The Sound Channel 3 lost",
    "The Ridge 2 lost",
    "The Shipping Lane 2 lost",
    "The Gale none lost",
    "Under the Ice 1 lost",
  ]
  expect labels(tab, ".original").join(", ")
    == "low C, E, G, high A, high C, high A, G, E, G, low D, low C, low A"
  expect labels(tab, ".crossed").join(", ")
    == "lost, lost, lost, lost, high C, high A, G, E, lost, lost, lost, lost"
  expect tab.count(css(".crossed .lit")) == 4

  tab.resize(1280, 800)
  expect tab.texts(css(".route .count")) == ["12", "9", "7", "5", "5", "4"]
  expect tab.is_visible("Your best is 4 of 12.")
  tab.resize(360, 640)
  expect not tab.overflows_horizontally(css("html"))
}

// The original's first note began as the finale opened. Each version takes 5.7 s.
fn check_opening_recital(tab: BrowserTab) {
  expect tab.name_of(css(".original .sounding")) == "Note 1: low C"
  expect sung_during(:singer, () => wait(6s)) == whole_song[1..]

  // The missing notes are rests, so the first survivor comes 1.9 s in, after a gap of 0.9 s.
  expect sung_during(:last_whale, () => wait(2200ms)).is_empty()
  expect sung_during(:last_whale, () => wait(6s)) == survivors
  expect tab.count(css(".sounding")) == 0
}

fn check_play_buttons(tab: BrowserTab) {
  expect sung_during(:singer, () => press_and_wait(tab, "As Isa heard it", 7s)).is_empty()
  expect sung_during(:last_whale, () => press_and_wait(tab, "As Marea sang it", 7s)).is_empty()
  expect sung_during(:singer, () => press_and_wait(tab, "Hear both together", 7s)) == whole_song
  expect sung_during(:last_whale, () => press_and_wait(tab, "Hear both together", 2400ms)) == [5, 6]
  expect sung_during(:singer, () => press_and_wait(tab, "Stop", 7s)).is_empty()
}

fn check_starting_over(tab: BrowserTab) {
  tab.click("Hear both together")
  expect sung_during(:singer, () => press_and_wait(tab, "Sing again", 3s)).is_empty()
  expect tab.is_visible("Your best is 4 of 12")
  tab.click("Begin")
  expect heading(tab) == "The Sound Channel"
  expect tally(tab) == "12 to sing, 0 on the way, 0 heard, 0 lost"
}

fn press_and_wait(tab: BrowserTab, button: Str, time: Duration) {
  tab.click(role(:button, button))
  wait(time)
}

// The ocean, the verdict, all 24 beads, the four buttons and the best are in the window, and none
// overlaps.
fn expect_finale_to_fit(tab: BrowserTab, width: Int, height: Int) {
  boxes = tab.bounding_boxes(css("canvas, .finale h2, .bead, .actions button, .actions small"))
  expect boxes.size == 31
  for i, box in boxes {
    expect box.x >= 0.0 and box.x + box.width <= F64(width) and box.width >= 10.0
    expect box.y >= 0.0 and box.y + box.height <= F64(height) and box.height >= 16.0
    inside = BoundingBox { ..box, x: box.x + 1.0, width: box.width - 2.0 }
    expect not boxes[..i].any(other => other.overlaps(inside))
  }
}

test "the finale opens in full view on a phone held sideways" with test_tabs {
  set_time_limit(5m)
  tab = open_game()
  tab.resize(844, 390)
  cross_the_ocean(tab)
  wait(1s)
  expect_finale_to_fit(tab, 844, 390)

  // These go from the smallest phone to the largest, with and without a browser's bars.
  for width in [568, 667, 740, 844, 932, 1000] {
    for height in [320, 360, 390, 430, 500] {
      tab.resize(width, height)
      expect_finale_to_fit(tab, width, height)
    }
  }
}

const lullaby_in_417 = "/?song=201231201321&ocean=417"

test "the finale of a numbered ocean fits a phone held either way" with test_tabs {
  set_time_limit(5m)
  tab = open_page(lullaby_in_417)
  tab.resize(390, 800)
  tab.click("Begin")
  cross_safely(tab, :numbered(417), 12)
  for (width, height) in [(390, 800), (412, 915), (568, 320), (844, 390)] {
    tab.resize(width, height)
    expect_finale_to_fit(tab, width, height)
    expect not tab.overflows_horizontally(css("html, .actions button"))
  }

  // The smallest phones have to scroll, but only downward.
  for width in [320, 360] {
    tab.resize(width, 600)
    expect not tab.overflows_horizontally(css("html, .actions button"))
  }
}

test "the finale's link and buttons go by the journey, even after Back" with test_tabs {
  set_time_limit(10m)
  tab = open_page("/?song=145676453576&ocean=417")
  tab.click("Lullaby")
  tab.type("Ocean", "52")
  tab.click("Begin")
  tab.back()
  tab.back()
  cross_safely(tab, :numbered(52), 1)
  tab.press_in("Copy a link", "enter")
  expect (tab.copied() else "").ends_with("/?song=201231201321&ocean=52")
  expect tab.address() == "/?song=145676453576&ocean=417"
  expect tab.stored_keys(:local) == ["song-across-the-deep/ocean/52"]

  if each(true, false) {
    tab.press_in("Sing again", "space")
    expect chosen(tab) == "Lullaby in Ocean 52" and tab.is_visible("Your best is 1 of 12")
  } else {
    tab.press_in("New ocean", "space")
    expect chosen(tab).starts_with("Lullaby in ") and chosen(tab) != "Lullaby in Ocean 52"
  }

  expect tab.is_focused("Begin")
}

test "New ocean goes where there's no best yet, and then to any other number" with test_tabs {
  set_time_limit(10m)
  tab = open_blank_tab()
  tab.resize(500, 640)
  for number in 1..=999 {
    if number is 417 | 600 { continue }
    tab.store(:local, "song-across-the-deep/ocean/{number}", "3")
  }

  tab.visit(lullaby_in_417)
  tab.set_frame_rate(5)
  tab.click("Begin")
  cross_safely(tab, :numbered(417), 1)
  tab.click("New ocean")
  expect heading(tab) == "Choose a song" and chosen(tab) == "Lullaby in Ocean 600"

  tab.store(:local, "song-across-the-deep/ocean/600", "3")
  for _ in 0..5 {
    before = chosen(tab)
    wait(1s)
    tab.click("New ocean")
    expect chosen(tab) != before and tab.is_visible("Your best is 3 of 12")
  }
}
