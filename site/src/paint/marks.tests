// These read the hoop from the canvas.
import test_tabs { BrowserTab, TestColor, css, wait }
import ../playing { labels, open_game, swim_to }
import ../rules/atlantic

with test_tabs

// The color that's `down` pixels under the point that's `meters` below the listener.
fn color_below_listener(tab: BrowserTab, leg: Size, meters: Int, down: F64) -> TestColor {
  box = tab.bounding_box(css("canvas"))
  depth = F64(atlantic.route[leg].sea.listener_depth + meters)
  tab.color_at(css("canvas"), box.width * 0.92, box.height * (0.2 + 0.8 * depth / 2400.0) + down)
}

// A lit hoop is a bright blue-green, and its foot is 160 m below the listener.
fn is_lit(tab: BrowserTab, leg: Size) -> Bool {
  [-1.0, 0.0, 1.0].any(down => {
    color = color_below_listener(tab, leg, 160, down)
    color.g > 190 and color.b > 190
  })
}

test "the hoop isn't lit for a note that the ice will drown" {
  set_time_limit(5m)
  tab = open_game()
  swim_to(tab, 4)
  tab.click("Dive")
  wait(5s)
  expect is_lit(tab, 4)
  tab.press("space")
  wait(2s)
  was_lit = is_lit(tab, 4)
  tab.press("space")
  wait(6s)
  expect labels(tab)[..2] == ["heard", "drowned by cracking ice"]
  expect not was_lit
}
