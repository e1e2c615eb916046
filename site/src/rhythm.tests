// Songs with notes that were made long, from their links to their finales.
import test_tabs { BrowserTab, css, role, wait }
import ./sound/speaker { Speaker, Voice }
import ./testing/listening { SilentSpeaker, sung_by }
import ./testing/opening { open_page }
import ./testing/playing { classic_holds, cross_safely, dive_and_hold, pass_on }
import ./testing/reading { chosen, heading, labels, tally, wide_notes }

with test_tabs

const long_breach = "/?song=145676453576&beats=211211221112"

// Presses a button that plays a song back. The voice has to sing just these notes, each given by
// its number and its milliseconds after the press, and none may be more than 5 ms early or late.
fn expect_to_play(tab: BrowserTab, button: Str, voice: Voice, notes: [(Int, Int)]) {
  before = sung_by(voice).size
  tab.click(role(:button, button))
  var now = 0
  for i, (_, ms) in notes {
    if ms > 0 {
      wait(Duration.from_ms(ms - 5 - now))
      expect sung_by(voice).size == before + i
      wait(10ms)
      now = ms + 5
    }

    expect sung_by(voice).size == before + i + 1
  }

  wait(3s)
  expect sung_by(voice)[before..] == notes.map(((number, _)) => number)
}

const whole_song: List<(Int, Int)> = [
  (1, 0), (2, 760), (3, 1140), (4, 1520), (5, 2280), (6, 2660), (7, 3040), (8, 3800), (9, 4560),
  (10, 4940), (11, 5320), (12, 5700),
]

test "Listen plays the link's rhythm" with Speaker = SilentSpeaker {} {
  set_time_limit(3m)
  expect_to_play(open_page(long_breach), "Listen", :singer, whole_song)
}

test "an ocean keeps the rhythm, a preset has the usual one, and Back undoes that" {
  set_time_limit(3m)
  tab = open_page(long_breach)
  pitches = labels(tab)
  tab.type("Ocean", "52")
  tab.press("enter")
  expect chosen(tab) == "No preset in Ocean 52" and wide_notes(tab) == [1, 4, 7, 8, 12]
  tab.click("Lullaby")
  wait(1s)
  expect chosen(tab) == "Lullaby in Ocean 52" and wide_notes(tab) == [4, 8, 12]
  expect tab.address() == "/?song=201231201321&ocean=52"
  tab.back()
  expect chosen(tab) == "No preset in Ocean 52" and wide_notes(tab) == [1, 4, 7, 8, 12]
  expect labels(tab) == pitches and tab.address() == "{long_breach}&ocean=52"

  for button in ["New ocean", "Classic"] {
    tab.click(button)
    expect wide_notes(tab) == [1, 4, 7, 8, 12]
  }
}

test "bad beats open the usual rhythm with the song and the ocean, and a bad song keeps good beats" {
  set_time_limit(3m)
  tab = open_page("/")
  for bad in ["21121122111", "2112112211122", "311211221112", "211111221112", "abc", ""] {
    tab.visit("/?song=201231201321&ocean=417&beats={bad}")
    expect chosen(tab) == "Lullaby in Ocean 417" and wide_notes(tab) == [4, 8, 12]
  }

  tab.visit("/?song=99&beats=211211221112")
  expect labels(tab)[..3] == ["low C", "E", "G"] and wide_notes(tab) == [1, 4, 7, 8, 12]
}

// In the usual rhythm, journeys.tests gets 12, 11, 10, 9 and 8 notes across with the same holds.
fn hold_across_classic(tab: BrowserTab) {
  for leg, holds in classic_holds {
    dive_and_hold(tab, holds)
    expect tab.texts(css(".tally li"))[2] == "{[12, 9, 8, 7, 6][leg]} heard"
    expect wide_notes(tab) == [1, 4, 7, 8, 12]
    pass_on(tab, leg)
  }
}

test "whales hold the rhythm, and the finale plays it, links to it and keeps it"
    with Speaker = SilentSpeaker {} {
  set_time_limit(10m)
  tab = open_page(long_breach)
  tab.click("Begin")
  hold_across_classic(tab)
  expect labels(tab, ".crossed").join(", ")
    == "low C, G, high A, lost, lost, high C, G, lost, E, lost, lost, lost"
  expect wide_notes(tab, ".original") == [1, 4, 7, 8, 12]
  expect wide_notes(tab, ".crossed") == [1, 4, 7, 8, 12]

  tab.set_frame_rate(1)
  survivors = [(1, 0), (2, 760), (3, 1140), (6, 2660), (7, 3040), (9, 4560)]
  expect_to_play(tab, "As Isa heard it", :last_whale, survivors)
  expect_to_play(tab, "As Marea sang it", :singer, whole_song)

  tab.click("Copy a link")
  expect (tab.copied() else "").ends_with(long_breach)
  tab.click("Sing again")
  expect tab.address() == long_breach and wide_notes(tab) == [1, 4, 7, 8, 12]
  expect tab.is_visible("Your best is 6 of 12")
  wait(1s)
  tab.click("Homeward")
  expect tab.is_visible("Your best is 6 of 12")
}

test "a better best stays, and New ocean keeps the journey's rhythm whatever the address has" {
  set_time_limit(10m)
  tab = open_page(long_breach)
  tab.store(:local, "song-across-the-deep", `{"best": 9}`)
  tab.click("Lullaby")
  tab.back()
  tab.click("Begin")
  tab.forward()
  hold_across_classic(tab)
  expect tab.is_visible("Your best is 9 of 12.") and tab.address() == "/?song=201231201321"
  tab.click("New ocean")
  wait(1s)
  expect tab.address().starts_with("{long_breach}&ocean=")
}

test "twelve long notes cross Ocean 417 whole, by taps at safe tenths" {
  set_time_limit(10m)
  tab = open_page("/?song=070707070707&beats=222222222222&ocean=417")
  tab.set_frame_rate(10)
  tab.click("Begin")
  cross_safely(tab, :numbered(417), 12, frame_ms: 100)
  expect heading(tab) == "The whole song crossed the ocean"
}

// A note is heard if it's sung up to 9.3 s into the dive, so there's time for a second only at
// once.
test "while the button is down, neither the hint nor a second finger hurries a long note" {
  set_time_limit(3m)
  tab = open_page(long_breach)
  tab.click("Begin")
  tab.click("Hints")
  tab.click("Dive")
  wait(8800ms)
  tab.key_down("space")
  wait(400ms)
  tab.tap(css("canvas"))
  expect tally(tab).starts_with("11 to sing") and tab.texts(css(".prompt")) == ["Wait"]
  tab.key_up("space")
  expect tab.texts(css(".prompt")) == ["Sing now"]
  tab.tap(css("canvas"))
  expect tally(tab).starts_with("10 to sing")
  wait(4s)
  expect labels(tab)[..2] == ["heard", "heard"]
}
