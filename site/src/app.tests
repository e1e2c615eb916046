import test_tabs { BrowserTab, css, wait }
import ./testing/opening { open_game, open_page, start_diving }
import ./testing/playing { become, dive_and_sing, finish_dive, lose_three_notes, sing_for }
import ./testing/reading { heading, labels, tally }

with test_tabs

// In the first sea, a note is heard if it's sung from 3.1 s to 9.3 s into the dive.
test "a phrase that's sung too shallow is lost, and the rest of the song is heard" {
  set_time_limit(3m)
  tab = start_diving()
  wait(1600ms)
  sing_for(tab, 1s)
  expect tally(tab) == "9 to sing, 3 on the way, 0 heard, 0 lost"
  expect labels(tab)[2..4] == ["on the way", "still to sing"]
  expect tab.name_of(css(".bead.next")) == "Note 4: still to sing"

  wait(1s)
  sing_for(tab, 5s)
  expect tab.is_visible("Listening…")
  finish_dive(tab)
  expect heading(tab) == "Cahow heard 9 of 12 notes"
  expect tab.is_visible("3 passed out of earshot.")
  expect tally(tab) == "0 to sing, 0 on the way, 9 heard, 3 lost"
  expect labels(tab)
    == List<Text>.filled(3, "passed out of earshot") + List<Text>.filled(9, "heard")
  expect tab.count(css(".bead.lit")) == 9 and tab.count(css(".bead.lost")) == 3
}

test "a silent dive loses every note, and another try starts with all of them" {
  set_time_limit(3m)
  tab = start_diving()
  finish_dive(tab)
  expect heading(tab) == "Cahow heard nothing" and tab.is_visible("12 never sung.")
  expect not tab.is_visible("Become Cahow")
  tab.click("Dive again")
  expect tally(tab) == "12 to sing, 0 on the way, 0 heard, 0 lost"
}

test "the listener becomes the singer, with only the notes that it heard" {
  set_time_limit(3m)
  tab = start_diving()
  lose_three_notes(tab)
  tab.click("Become Cahow")
  expect heading(tab) == "Now you are Cahow"
  expect tab.is_visible("You rise off Bermuda with 9 notes to pass on.")

  wait(3s)
  expect heading(tab) == "The Ridge" and tab.is_focused("Dive")
  expect labels(tab) == List<Text>.filled(3, "lost earlier") + List<Text>.filled(9, "still to sing")
  tab.click("Dive")
  expect tab.name_of(css(".bead.next")) == "Note 4: still to sing"
  tab.resize(1280, 800)
  expect tab.texts(css(".route li")) == ["12 Marea", "9 Cahow", "Pico", "Fia", "Hekla", "Isa"]
}

test "diving again can't bring back a note that an earlier whale lost" {
  set_time_limit(3m)
  tab = start_diving()
  lose_three_notes(tab)
  become(tab, "Cahow")
  tab.click("Dive")
  wait(3s)
  sing_for(tab, 3900ms)
  finish_dive(tab)
  tab.click("Dive again")
  expect tally(tab) == "9 to sing, 0 on the way, 0 heard, 0 lost"
}

// The first ship is over Fia at 9.5 s, when it makes 102 dB, less 2 for each step up the scale.
test "a ship drowns notes that would have been heard, and the gauges show it" {
  set_time_limit(3m)
  tab = open_game()
  dive_and_sing(tab, after: 3400ms, singing: 6s)
  become(tab, "Cahow")
  dive_and_sing(tab, after: 7s, singing: 6s)
  become(tab, "Pico")
  expect tab.texts(css(".gauges div")) == ["Pico’s depth 40 m", "Noise at Fia 62 dB"]

  tab.click("Dive")
  wait(7s)
  expect tab.texts(css(".gauges dd")) == ["1,300 m", "80 dB"]
  sing_for(tab, 500ms)
  wait(4s)
  expect labels(tab)[..3] == ["drowned by a ship", "drowned by a ship", "still to sing"]
}

test "starting over asks first, once there's a crossing to lose" {
  set_time_limit(3m)
  tab = start_diving()
  tab.click("Start over")
  tab.click("Begin")
  dive_and_sing(tab, after: 3400ms, singing: 6s)
  become(tab, "Cahow")
  tab.click("Dive")
  tab.click("Start over")
  tab.click("Keep going")
  expect heading(tab) == "The Ridge" and tab.is_visible("Resume")

  tab.click("Start over")
  tab.click("Yes, start over")
  tab.click("Begin")
  expect heading(tab) == "The Sound Channel"
  tab.click("Dive")
  expect tab.is_visible("Hold to sing")
}

test "starting over doesn't ask until the song has been passed on, even after a whole first dive" {
  set_time_limit(3m)
  tab = open_game()
  dive_and_sing(tab, after: 3400ms, singing: 6s)
  expect heading(tab) == "Cahow heard all 12 notes"
  tab.click("Start over")
  expect heading(tab) == "Choose a song" and tab.count(css("dialog[open]")) == 0
}

fn sea_height(tab: BrowserTab) -> F64 {
  expect not tab.overflows_horizontally(css("html"))
  tab.bounding_box(css("canvas")).height
}

test "the page fits a phone, either way up, and the sea keeps its size through a dive" {
  set_time_limit(3m)
  (width, height) = each((320, 600), (740, 360), (1000, 600))
  tab = open_page("/")
  tab.resize(width, height)
  at_first = sea_height(tab)
  tab.click("Begin")
  expect sea_height(tab) == at_first
  tab.click("Dive")
  button = tab.bounding_box("Hold to sing")
  expect sea_height(tab) == at_first and button.y + button.height <= F64(height)
  sing_for(tab, 6s)
  finish_dive(tab)
  expect sea_height(tab) == at_first
}

test "random clicks and keys never break the page" {
  set_time_limit(3m)
  tab = if each(true, false) { open_page("/") } else { start_diving() }
  tab.run_random_steps(40)
}
