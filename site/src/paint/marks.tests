// These read the hoop from the canvas.
import test_tabs { BrowserTab, TestColor, css, wait }
import ../rules/aim { Hoop }
import ../rules/atlantic
import ../rules/helpers { fate_of_one_note }
import ../rules/tunes
import ../testing/opening { open_game }
import ../testing/playing { pass_on, send_two_notes, swim_to }
import ../testing/reading { labels }

with test_tabs

// The color at `offset` pixels from the point that's `meters` below the listener.
fn color_by_listener(tab: BrowserTab, leg: Size, meters: Int, offset: (F64, F64)) -> TestColor {
  box = tab.bounding_box(css("canvas"))
  depth = F64(atlantic.route[leg].sea.listener_depth + meters)
  y = box.height * (0.2 + 0.8 * depth / 2400.0)
  tab.color_at(css("canvas"), box.width * 0.92 + offset.0, y + offset.1)
}

// A lit hoop is as green as it's blue, unlike the whale. Its foot is 160 m below the listener.
fn is_lit(tab: BrowserTab, leg: Size) -> Bool {
  [-1.0, 0.0, 1.0].any(down => {
    color = color_by_listener(tab, leg, 160, (0.0, down))
    color.g > 190 and 190 < color.b < color.g + 10
  })
}

// The warning is an orange triangle, whose base is wider than the hoop, with a black mark in it.
fn has_warning_sign(tab: BrowserTab, leg: Size) -> Bool {
  mark = color_by_listener(tab, leg, 0, (0.0, 0.0))
  mark.r < 90 and [-6.0, 6.0].all(across => {
    color = color_by_listener(tab, leg, 0, (across, 7.0))
    color.r > 240 and color.b < 60
  })
}

fn hoop_shown(tab: BrowserTab, leg: Size) -> Hoop {
  is_warning = has_warning_sign(tab, leg)
  if not is_lit(tab, leg) {
    return if is_warning { :warning } else { :dark }
  }

  expect not is_warning
  :lit
}

test "the hoop isn't lit for a note that the ice will drown" {
  set_time_limit(5m)
  tab = open_game()
  swim_to(tab, 4)
  tab.click("Dive")
  wait(5s)
  expect is_lit(tab, 4)
  tab.press("space")
  wait(2s)
  was_lit = is_lit(tab, 4)
  tab.press("space")
  wait(6s)
  expect labels(tab)[..2] == ["heard", "drowned by cracking ice"]
  expect not was_lit
}

// What the hoop should say of Homeward's first note.
fn hoop_deserved(leg: Size, ms: Int) -> Hoop {
  match fate_of_one_note(atlantic.route[leg], ms, tunes.presets[0].tune[0]) {
    :heard => :lit
    :drowned(_) => :warning
    else => :dark
  }
}

test "in every frame of every crossing, a phone's hoop shows what would become of a note" {
  set_time_limit(10m)
  (width, height, has_hints) = each((390, 800, false), (844, 390, true))
  tab = open_game()
  tab.resize(width, height)
  if has_hints { tab.click("Hints") }
  for leg, water in atlantic.route {
    tab.click("Dive")
    for ms in 200..water.dive_ms() by 200 {
      wait(200ms)
      expect (leg, ms, hoop_shown(tab, leg)) == (leg, ms, hoop_deserved(leg, ms))
    }

    tab.click("Pause")
    tab.click("Restart the dive")
    send_two_notes(tab, leg)
    expect hoop_shown(tab, leg) == :dark
    pass_on(tab, leg)
  }
}
