// The sentence that tells a whale with notes that were made long to tap.
import test_tabs { BrowserTab, css, wait }
import ./playing { become, dive_and_hold, heading, open_page }

with test_tabs

const sentence = "With long notes, tapping moves on sooner than holding."
const long_note_1 = "/?beats=211211121112"

test "a whale is told to tap only while it has a note that was made long" {
  set_time_limit(5m)
  (holds, outcome, is_cahow_told) = each(
    ([(200, 200), (3400, 9400)][..], "Cahow heard 11 of 12 notes", false),
    ([(3400, 9400)][..], "Cahow heard all 12 notes", true),
  )
  tab = open_page(long_note_1)
  tab.click("Begin")
  expect tab.is_visible(sentence)
  dive_and_hold(tab, holds)
  expect heading(tab) == outcome
  become(tab, "Cahow")
  expect tab.is_visible(sentence) == is_cahow_told
  tab.click("Dive")
  expect tab.is_visible(sentence) == is_cahow_told
}
