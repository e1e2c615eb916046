// The sentence that tells a whale with notes that were made long to tap.
import test_tabs { BrowserTab, css, wait }
import ./testing/opening { middle, open_page, press_at, window_sizes }
import ./testing/playing { become, dive_and_hold }
import ./testing/reading { heading, tally }

with test_tabs

const sentence = "With long notes, tapping moves on sooner than holding."
const long_note_1 = "/?beats=211211121112"

test "a whale is told to tap only while it has a note that was made long" {
  set_time_limit(5m)
  (holds, outcome, is_cahow_told) = each(
    ([(200, 200), (3400, 9400)][..], "Cahow heard 11 of 12 notes", false),
    ([(3400, 9400)][..], "Cahow heard all 12 notes", true),
  )
  tab = open_page(long_note_1)
  tab.click("Begin")
  expect tab.is_visible(sentence)
  dive_and_hold(tab, holds)
  expect heading(tab) == outcome
  become(tab, "Cahow")
  expect tab.is_visible(sentence) == is_cahow_told
  tab.click("Dive")
  expect tab.is_visible(sentence) == is_cahow_told
}

test "the sentence shows for any note that was made long, and never in the usual rhythm" {
  set_time_limit(5m)
  tab = open_page("/")
  for long in [0, 1, 2, 3, 5, 6, 7, 9, 10, 11] {
    beats = List.filled_by(12, i => if i + 1 == long or i % 4 == 3 { "2" } else { "1" }).join("")
    tab.visit("/?beats={beats}")
    tab.set_frame_rate(5)
    expect not tab.is_visible(sentence)
    for button in ["Begin", "Dive", "Pause"] {
      tab.click(button)
      expect (long, button, tab.is_visible(sentence)) == (long, button, long != 0)
    }
  }
}

fn expect_to_be_readable(tab: BrowserTab) {
  for (width, height) in window_sizes + [(640, 360)] {
    tab.resize(width, height)
    box = tab.bounding_box(css("p", text: sentence))
    expect box.x >= 0.0 and box.x + box.width <= F64(width)
    expect box.y >= 0.0 and box.y + box.height <= F64(height)
    expect not tab.overflows_horizontally(css("p", text: sentence))
    others = tab.bounding_boxes(css("button, .prompt, .gauges div, .dock, .top"))
    expect (width, others.filter(other => other.overlaps(box))) == (width, [])
  }
}

test "it can be read at every size, with hints on or off, and a press on it sings" {
  set_time_limit(5m)
  tab = open_page(long_note_1)
  tab.click("Begin")
  if each(false, true) { tab.click("Hints") }
  expect_to_be_readable(tab)
  tab.click("Dive")
  wait(4s)
  expect_to_be_readable(tab)
  press_at(tab, :finger, middle(tab.bounding_box(css("p", text: sentence))))
  expect tally(tab).starts_with("11 to sing")
}
