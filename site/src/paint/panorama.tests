import test_tabs { BrowserTab, css, wait }
import ../testing/opening { open_page }
import ../testing/playing { cross_the_ocean }

with test_tabs

const high_a = (110, 220, 250)
const high_c = (146, 176, 255)

// The seas in which a path of just this color crosses the water, a little beyond the singer. A path
// is that solid only while its note is being played, and is then three pixels wide.
fn seas_with_bold_path(tab: BrowserTab, color: (Int, Int, Int)) -> List<Int> {
  box = tab.bounding_box(css("canvas"))
  surface = (box.height / 5.0).to_int_clamped()
  [0, 1, 2, 3, 4].filter(leg => {
    for y in surface..surface * 4 by 2 {
      found = tab.color_at(css("canvas"), box.width * (F64(leg) + 0.3) / 5.0, F64(y))
      if (found.r, found.g, found.b) == color { return true }
    }

    false
  })
}

// With reduced motion the whole ocean is in view at once, as the original begins to play. Note 4 is
// drowned on the third crossing, and note 5 gets all the way.
test "the path of the note that's playing stands out, as far as it got" {
  set_time_limit(5m)
  tab = open_page("/", is_motion_reduced: true)
  tab.click("Begin")
  cross_the_ocean(tab)

  wait(1600ms)
  expect tab.name_of(css(".original .sounding")) == "Note 4: high A"
  expect seas_with_bold_path(tab, high_a) == [0, 1]
  expect seas_with_bold_path(tab, high_c).is_empty()

  wait(600ms)
  expect tab.name_of(css(".original .sounding")) == "Note 5: high C"
  expect seas_with_bold_path(tab, high_c) == [0, 1, 2, 3, 4]
}
