// The buttons that bring back the first screen put the song's controls under the pointer.
import test_tabs { BrowserTab, css, wait }
import ./playing { Pointer, heading, labels, middle, open_page, press_at, swim_to, wide_notes }

with test_tabs

const own_song = "/?song=201231201320"

fn finish_journey(tab: BrowserTab) {
  tab.click("Begin")
  swim_to(tab, 4)
  tab.click("Dive")
  playing.send_two_notes(tab, 4)
  tab.click("Hear what crossed")
  wait(1s)
}

test "a double tap or click on Sing again leaves the song alone, and a later one moves a note" {
  set_time_limit(5m)
  pointer = each(Pointer.finger, Pointer.mouse)
  tab = open_page(own_song)
  pitches = labels(tab)
  finish_journey(tab)
  tab.resize(667, 375)
  spot = middle(tab.bounding_box("Sing again"))
  press_at(tab, pointer, spot)
  wait(250ms)
  press_at(tab, pointer, spot)
  wait(1s)
  expect heading(tab) == "Choose a song" and tab.address() == own_song
  expect labels(tab) == pitches and wide_notes(tab) == [4, 8, 12]

  press_at(tab, pointer, spot)
  expect labels(tab)[..11] == pitches[..11] and labels(tab)[11] != pitches[11]
}

// The first lands on a note, and the second on a preset.
test "a double tap on Yes, start over leaves the song alone, even if the second tap is slow" {
  set_time_limit(5m)
  (width, height, down) = each((568, 320, 0.9), (320, 568, 0.2))
  tab = open_page(own_song)
  tab.click("Begin")
  swim_to(tab, 1)
  tab.resize(width, height)
  tab.click("Start over")
  wait(1s)
  box = tab.bounding_box("Yes, start over")
  spot = (middle(box).0, box.y + box.height * down)
  press_at(tab, :finger, spot)
  wait(450ms)
  press_at(tab, :finger, spot, held: 100ms)
  wait(1s)
  expect heading(tab) == "Choose a song" and tab.address() == own_song
}
