// The switches on the first screen that make a note long or short.
import test_tabs { BoundingBox, BrowserTab, css, wait }
import ./rules/song { Note }
import ./sound/speaker { Speaker }
import ./testing/listening { SilentSpeaker }
import ./testing/opening { middle, open_page, press_at, window_sizes }
import ./testing/reading { labels, wide_notes }

with test_tabs

const breach = "/?song=145676453576"

type Hand = mouse | space | enter | finger

fn switch_note(tab: BrowserTab, number: Int, hand: Hand = :mouse) {
  name = "Long note {number}"
  match hand {
    :mouse => tab.click(name)
    :space | :enter => tab.press_in(name, hand.name)
    :finger => tab.tap(name)
  }
}

// The notes that a screen reader calls long, which have to be those that are drawn wide.
fn long_notes(tab: BrowserTab) -> List<Int> {
  long = List.filled_by(12, i => i + 1).filter(number => tab.is_checked("Long note {number}"))
  expect long == wide_notes(tab)
  long
}

test "notes are made long and short again by mouse, keyboard or finger, and the link follows" {
  set_time_limit(5m)
  (hand, width, height) = each(
    (Hand.mouse, 1280, 800),
    (Hand.space, 500, 640),
    (Hand.enter, 500, 640),
    (Hand.finger, 390, 800),
    (Hand.finger, 844, 390),
  )
  tab = open_page(breach)
  tab.resize(width, height)
  pitches = labels(tab)
  expect long_notes(tab) == [4, 8, 12] and tab.attribute("Breach", "aria-pressed") == "true"
  for number in [1, 7] { switch_note(tab, number, hand) }
  wait(1s)
  expect tab.address() == "{breach}&beats=211211221112" and labels(tab) == pitches
  expect long_notes(tab) == [1, 4, 7, 8, 12] and tab.count(css(".presets [aria-pressed=true]")) == 0

  tab.reload()
  tab.set_frame_rate(5)
  expect long_notes(tab) == [1, 4, 7, 8, 12]
  for number in [4, 8, 12] { expect tab.is_disabled("Long note {number}") }
  tab.click("Copy a link")
  expect (tab.copied() else "").ends_with("{breach}&beats=211211221112")

  for number in [1, 7] { switch_note(tab, number, hand) }
  wait(1s)
  expect tab.address() == breach and tab.attribute("Breach", "aria-pressed") == "true"
}

test "switching and dragging each sound the note as it now is, and leave the other alone"
    with Speaker = SilentSpeaker {} {
  set_time_limit(3m)
  tab = open_page(breach)
  tab.click("Listen")
  switch_note(tab, 2)
  tab.type("Pitch of note 2", "0")
  expect long_notes(tab) == [2, 4, 8, 12]
  switch_note(tab, 2)
  wait(2s)
  expect tab.address() == "/?song=105676453576"
  expect Speaker.sing.calls[1..].map(call => call.args.note) == [
    Note { place: 1, pitch: 4, beats: 2 },
    Note { place: 1, pitch: 0, beats: 2 },
    Note { place: 1, pitch: 0, beats: 1 },
  ]
}

test "all nine can be long, and switching gives Back nothing to undo" {
  set_time_limit(3m)
  tab = open_page(breach)
  tab.click("Lullaby")
  for number in [1, 2, 3, 5, 6, 7, 9, 10, 11] { switch_note(tab, number) }
  wait(1s)
  expect tab.address() == "/?song=201231201321&beats=222222222222"
  tab.back()
  expect tab.address() == breach
}

test "Tab goes through the nine switches, and one keeps the focus when it's switched" {
  set_time_limit(3m)
  tab = open_page(breach)
  tab.focus("Pitch of note 12")
  for number in [1, 2, 3, 5, 6, 7, 9, 10, 11] {
    tab.press("tab")
    tab.press("space")
    expect tab.is_focused("Long note {number}") and tab.is_checked("Long note {number}")
  }
}

// Even with eight notes made long, a switch is 24 pixels each way on all but the smallest phones.
test "the switches fit a phone held either way, and cover nothing" {
  set_time_limit(3m)
  tab = open_page("{breach}&beats=122222222222")
  for (width, height, least) in [
    (320, 568, 24.0), (390, 800, 24.0), (568, 320, 15.0), (667, 375, 23.0), (844, 390, 24.0),
  ] {
    tab.resize(width, height)
    expect not tab.overflows_horizontally(css("html"))
    expect tab.bounding_boxes(css(".lengths button"))
      .all(box => box.width >= least and box.height >= 24.0)
    boxes = tab.bounding_boxes(
      css(".dock h2, .presets button, .composer, .lengths, .caption, .actions button")
    )
    expect boxes.size == 9
    for i, box in boxes {
      expect box.y + box.height <= F64(height) and not boxes[..i].any(other => other.overlaps(box))
    }
  }
}

test "a tap straight below a note switches that note" {
  set_time_limit(3m)
  tab = open_page("{breach}&beats=222221121112")
  note = middle(tab.bounding_boxes(css(".bead"))[5])
  numbers = middle(tab.bounding_box(css(".lengths")))
  press_at(tab, :finger, (note.0, numbers.1))
  wait(1s)
  expect tab.address() == "{breach}&beats=222222121112"
}

// Each note's middle is over its own number, and so is all of the slider that moves it.
fn expect_notes_over_numbers(tab: BrowserTab, numbers: [BoundingBox]) {
  expect tab.bounding_boxes(css(".lengths button")) == numbers
  (beads, sliders) = (tab.bounding_boxes(css(".bead")), tab.bounding_boxes(css(".composer input")))
  for i, number in numbers {
    expect middle(beads[i]).0.is_near(middle(number).0, 1.0)
    expect sliders[i].x.is_near(number.x, 1.0) and sliders[i].width.is_near(number.width, 1.0)
  }
}

// Going along the row twice puts all the long notes first and then last, which pushes the most.
test "at every size, the notes stay over their numbers as the rhythm changes, and the numbers stay put" {
  set_time_limit(10m)
  (width, height) = window_sizes[each(0..window_sizes.size)]
  tab = open_page(breach)
  tab.resize(width, height)
  numbers = tab.bounding_boxes(css(".lengths button"))
  for _ in 0..2 {
    for number in [1, 2, 3, 5, 6, 7, 9, 10, 11] {
      switch_note(tab, number, :space)
      expect_notes_over_numbers(tab, numbers)
    }
  }

  for beats in ["222221121112", "111211222222"] {
    tab.visit("{breach}&beats={beats}")
    expect_notes_over_numbers(tab, numbers)
    expect long_notes(tab).size == 7
  }

  expect tab.has_text(css(".caption"), "tap its number to change its length")
}
