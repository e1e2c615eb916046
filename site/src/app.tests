import test_tabs { css, wait }
import ./playing { finish_dive, heading, labels, sing_for, start_diving, tally }

with test_tabs

// In the first sea, a note is heard if it's sung from 3.1 s to 9.3 s into the dive.
test "a phrase that's sung too shallow is lost, and the rest of the song is heard" {
  tab = start_diving()
  wait(1600ms)
  sing_for(tab, 1s)
  expect tally(tab) == "9 to sing, 3 on the way, 0 heard, 0 lost"
  expect labels(tab)[2..4] == ["on the way", "still to sing"]
  expect tab.name_of(css(".bead.next")) == "Note 4: still to sing"

  wait(1s)
  sing_for(tab, 5s)
  finish_dive(tab)
  expect heading(tab) == "Cahow heard 9 of 12 notes"
  expect tab.is_visible("3 passed out of earshot.")
  expect tally(tab) == "0 to sing, 0 on the way, 9 heard, 3 lost"
  expect labels(tab)
    == List<Text>.filled(3, "passed out of earshot") + List<Text>.filled(9, "heard")
  expect tab.count(css(".bead.lit")) == 9 and tab.count(css(".bead.lost")) == 3
}

test "a silent dive loses every note, and another try starts with all of them" {
  tab = start_diving()
  finish_dive(tab)
  expect heading(tab) == "Cahow heard nothing" and tab.is_visible("12 never sung.")
  tab.click("Dive again")
  expect tally(tab) == "12 to sing, 0 on the way, 0 heard, 0 lost"
}
