import test_tabs { BrowserTab, becomes_true, css, role, wait }
import ./testing/opening { Pointer, middle, open_game, open_page, press_at, start_diving }
import ./testing/playing { finish_dive, swim_to }
import ./testing/reading { heading, labels, tally }

with test_tabs

fn left_to_sing(tab: BrowserTab) -> Text { tab.texts(css(".tally b"))[0] }

test "Space starts the dive without singing, and then a tap sings one note" {
  set_time_limit(3m)
  tab = open_game()
  tab.press("space")
  wait(1s)
  expect tab.is_focused("Hold to sing") and left_to_sing(tab) == "12"
  tab.press("space")
  wait(1s)
  expect left_to_sing(tab) == "11"
}

test "holding Space, Enter, the button or the sea sings until it's let go" {
  set_time_limit(3m)
  tab = start_diving()
  match each("space", "enter", "button", "sea") {
    "button" => {
      // Any sooner, and this would be a double click on Dive.
      wait(600ms)
      tab.hover("Hold to sing")
      tab.pointer_down()
      wait(1s)
      tab.point_at(css("canvas"), 200.0, 200.0)
      tab.pointer_up()
    }
    "sea" => {
      tab.finger_down(css("canvas"), 200.0, 200.0)
      wait(1s)
      tab.finger_up()
    }
    key => {
      tab.key_down(key)
      wait(1s)
      tab.key_up(key)
    }
  }

  wait(1s)
  expect left_to_sing(tab) == "9"
}

test "the right button doesn't sing" {
  set_time_limit(3m)
  tab = start_diving()
  tab.right_click(css("canvas"))
  wait(1s)
  expect left_to_sing(tab) == "12"
  tab.click(css("canvas"))
  wait(1s)
  expect left_to_sing(tab) == "11"
}

test "a touch that's interrupted stops the song" {
  set_time_limit(3m)
  tab = start_diving()
  tab.finger_down(css("canvas"), 200.0, 200.0)
  tab.cancel_touch()
  wait(1s)
  expect left_to_sing(tab) == "11"
}

test "with two fingers down, the whale sings until both are lifted" {
  set_time_limit(3m)
  tab = start_diving()
  tab.finger_down(css("canvas"), 100.0, 200.0)
  tab.finger_down(css("canvas"), 300.0, 200.0, finger: 2)
  tab.finger_up()
  wait(1s)
  tab.finger_up(finger: 2)
  wait(1s)
  expect left_to_sing(tab) == "9"
}

test "the sea can't be sung to before the dive" {
  set_time_limit(3m)
  tab = open_game()
  tab.click(css("canvas"))
  wait(1s)
  expect tally(tab) == "12 to sing, 0 on the way, 0 heard, 0 lost"
}

test "a key that's still held when the dive ends doesn't press the next button" {
  set_time_limit(3m)
  key = each("space", "enter")
  tab = start_diving()
  wait(4s)
  tab.key_down(key)
  finish_dive(tab)
  expect tab.is_focused("Become Cahow")
  tab.key_repeat(key)
  tab.key_up(key)
  wait(200ms)
  expect heading(tab) == "Cahow heard all 12 notes"
  tab.press(key)
  expect heading(tab) == "Now you are Cahow"
}

// The page's runtime already drops a repeated Enter, and the Space above is still known to be held,
// so its release is swallowed. A pause forgets that, and then only the guard on repeats is left.
test "a key that's held into a pause doesn't press Resume" {
  set_time_limit(3m)
  key = each("space", "enter")
  tab = start_diving()
  tab.key_down(key)
  tab.press("escape")
  expect tab.is_focused("Resume")
  tab.key_repeat(key)
  tab.key_up(key)
  expect tab.is_visible("Resume")
  tab.press(key)
  expect tab.is_visible("Hold to sing")
}

test "a key that was already down when the dive went on doesn't sing" {
  set_time_limit(3m)
  key = each("space", "enter")
  tab = start_diving()
  tab.key_down(key)
  tab.press("escape")
  tab.press("escape")
  wait(1s)
  expect tab.is_focused("Hold to sing") and left_to_sing(tab) == "11"
  tab.key_repeat(key)
  wait(1s)
  tab.key_up(key)
  expect left_to_sing(tab) == "11"
}

test "holding Escape pauses once, and pressing it again resumes" {
  set_time_limit(3m)
  tab = start_diving()
  tab.key_down("escape")
  tab.key_repeat("escape")
  tab.key_up("escape")
  expect tab.is_visible("Resume")
  tab.press("escape")
  expect tab.is_visible("Hold to sing")
}

test "Escape, the Pause button or leaving the tab stops the dive and lets go of the key" {
  set_time_limit(3m)
  tab = start_diving()
  wait(2s)
  tab.key_down("enter")
  match each(0..3) {
    0 => tab.press("escape")
    1 => tab.click("Pause")
    else => {
      tab.hide()
      tab.show()
    }
  }

  depth = tab.texts(css(".gauges dd"))[0]
  tab.click(css("canvas"))
  wait(1s)
  expect tab.texts(css(".gauges dd"))[0] == depth
  tab.click("Resume")
  wait(1s)
  expect tab.texts(css(".gauges dd"))[0] != depth and left_to_sing(tab) == "11"
}

test "a paused dive can be restarted" {
  set_time_limit(3m)
  tab = start_diving()
  tab.press("space")
  tab.click("Pause")
  tab.click("Restart the dive")
  expect left_to_sing(tab) == "12" and tab.is_focused("Hold to sing")
}

fn press_once(tab: BrowserTab, button: Str, is_touch: Bool) {
  if is_touch { tab.tap(button) } else { tab.click(button) }
}

test "two quick presses on a button that gives way to Sing don't sing, but two on Sing do" {
  set_time_limit(5m)
  (button, is_touch) = (each("Dive", "Dive again", "Resume", "Restart the dive"), each(false, true))
  tab = if button == "Dive" { open_game() } else { start_diving() }
  if button == "Dive again" { finish_dive(tab) } else { tab.press("escape") }
  wait(1s)

  press_once(tab, button, is_touch)
  wait(200ms)
  press_once(tab, "Hold to sing", is_touch)
  expect left_to_sing(tab) == "12"

  for _ in 0..2 {
    wait(400ms)
    press_once(tab, "Hold to sing", is_touch)
  }

  expect left_to_sing(tab) == "10"
}

test "a press on Sing counts at once if a key let the dive go on" {
  set_time_limit(3m)
  tab = start_diving()
  wait(1s)
  tab.click("Pause")
  tab.press(each("escape", "enter"))
  tab.click("Hold to sing")
  expect left_to_sing(tab) == "11"
}

fn click_sea_and_press_space(tab: BrowserTab) {
  tab.click(css("canvas"))
  tab.press("space")
}

test "after a click on the sea, Space still dives, resumes and passes the song on" {
  set_time_limit(3m)
  tab = open_game()
  click_sea_and_press_space(tab)
  wait(2s)
  expect tab.is_visible("Hold to sing") and left_to_sing(tab) == "12"

  tab.press("escape")
  click_sea_and_press_space(tab)
  wait(2s)
  expect tab.is_visible("Hold to sing") and left_to_sing(tab) == "12"

  tab.press("space")
  finish_dive(tab)
  click_sea_and_press_space(tab)
  expect heading(tab) == "Now you are Cahow"

  // A handover has no button to work.
  click_sea_and_press_space(tab)
  wait(3s)
  expect tab.is_focused("Dive")
}

// Holds Space for longer than a handover, and returns the buttons that are then on offer.
fn buttons_after_space(tab: BrowserTab, clicked: Str) -> Text {
  tab.click("Sound")
  tab.click(css(clicked))
  tab.key_down("space")
  for _ in 0..4 {
    wait(1s)
    tab.key_repeat("space")
  }

  tab.key_up("space")
  tab.texts(css(".actions button")).join(", ")
}

test "whatever took the focus from the buttons, a long press of Space works the main one once" {
  set_time_limit(5m)
  clicked = each("canvas", ".telling h2", ".eyebrow")
  tab = open_page("/")
  expect buttons_after_space(tab, clicked) == "Dive"
  expect buttons_after_space(tab, clicked) == "Hold to sing" and left_to_sing(tab) == "12"
  finish_dive(tab)
  expect buttons_after_space(tab, clicked) == "Hold to sing" and left_to_sing(tab) == "12"
  tab.press("escape")
  expect buttons_after_space(tab, clicked) == "Hold to sing" and left_to_sing(tab) == "12"
  tab.press("space")
  finish_dive(tab)
  expect buttons_after_space(tab, clicked) == "Dive" and heading(tab) == "The Ridge"
}

test "Space works the main button once the link that had the focus has gone" {
  set_time_limit(3m)
  tab = start_diving()
  finish_dive(tab)
  tab.click("Show me when to sing")
  tab.press("space")
  expect tab.is_visible("Hold to sing") and left_to_sing(tab) == "12"
}

test "Space leaves the main button alone if another has the focus, or a dialog is open" {
  set_time_limit(3m)
  tab = open_game()
  swim_to(tab, 1)
  tab.press_in("Hints", "space")
  expect tab.attribute("Hints", "aria-pressed") == "true" and tab.is_visible("Dive")

  tab.click("Start over")
  tab.click(css("dialog h2"))
  tab.press("space")
  tab.click("Keep going")
  expect tab.is_visible("Dive")
}

// Presses Sing from `down` until `up`, which are counted from now.
fn hold_sing(tab: BrowserTab, down: Duration, up: Duration, pointer: Pointer = :mouse) {
  wait(down)
  press_at(tab, pointer, middle(tab.bounding_box(css(".sing"))), held: up - down)
}

test "a hold that begins just after Resume sings from the half second's end" {
  set_time_limit(3m)
  tab = start_diving()
  wait(3s)
  tab.press("escape")
  tab.click("Resume")
  hold_sing(tab, 400ms, 3400ms)
  wait(4s)
  expect tally(tab) == "5 to sing, 0 on the way, 7 heard, 0 lost"
}

test "so does one just after Dive" {
  set_time_limit(3m)
  tab = start_diving()
  hold_sing(tab, 400ms, 1s)
  wait(1s)
  expect left_to_sing(tab) == "10"
}

// The frames are 0.2 s apart, so the half second ends between two of them.
test "a press on Sing sings just what fits between the half second's end and its own" {
  set_time_limit(10m)
  (button, pointer) = (each("Resume", "Restart the dive"), each(Pointer.mouse, Pointer.finger))
  tab = start_diving()
  for down in [0, 200, 400, 600] {
    for up in [300, 490, 510, 800, 1000, 1400] {
      if up < down { continue }
      tab.press("escape")
      tab.press_in("Restart the dive", "enter")
      tab.press("escape")
      press_once(tab, button, is_touch: pointer == :finger)
      hold_sing(tab, Duration.from_ms(down), Duration.from_ms(up), pointer)
      wait(Duration.from_ms(2000 - up))
      counted = up - max(down, 500)
      notes = if counted < 0 { 0 } else { 1 + counted / 380 }
      expect (down, up, left_to_sing(tab)) == (down, up, "{12 - notes}")
    }
  }
}

test "the notes of an early hold begin at 0.50 s, and follow in the song's rhythm" {
  set_time_limit(5m)
  tab = start_diving()
  wait(3s)
  tab.press("escape")
  tab.set_frame_rate(50)
  wait(200ms)
  tab.click("Resume")
  wait(400ms)
  tab.hover("Hold to sing")
  tab.pointer_down()
  var now = 3400
  for before, ms in [3500, 3880, 4260, 4640, 5400, 5780, 6160] {
    wait(Duration.from_ms(ms - 5 - now))
    expect (ms, left_to_sing(tab)) == (ms, "{12 - before}")
    wait(10ms)
    expect (ms, left_to_sing(tab)) == (ms, "{11 - before}")
    now = ms + 5
  }
}

test "an early press is let go by a pause or an interrupted touch, like any other" {
  set_time_limit(3m)
  tab = start_diving()
  wait(200ms)
  tab.finger_down("Hold to sing", 40.0, 20.0)
  if each(true, false) {
    tab.press("escape")
    tab.press("escape")
  } else {
    tab.cancel_touch()
  }

  wait(2s)
  expect tab.is_visible("Hold to sing") and left_to_sing(tab) == "12"
}

test "a second Resume has a half second of its own" {
  set_time_limit(3m)
  tab = start_diving()
  hold_sing(tab, 100ms, 200ms)
  tab.press("escape")
  wait(200ms)
  tab.click("Resume")
  hold_sing(tab, 0ms, 400ms)
  wait(1s)
  expect left_to_sing(tab) == "12"
}

test "an early press takes over from a key, and outlasts another finger" {
  set_time_limit(3m)
  tab = start_diving()
  tab.key_down("space")
  wait(200ms)
  tab.finger_down("Hold to sing", 40.0, 20.0)
  tab.finger_down("Hold to sing", 140.0, 20.0, finger: 2)
  wait(200ms)
  tab.finger_up(finger: 2)
  wait(200ms)
  tab.key_up("space")
  wait(400ms)
  tab.finger_up()
  wait(1s)
  expect left_to_sing(tab) == "9"
}

// The second press begins 30 ms before the first note's first beat ends, and outlasts that beat.
test "a tap that's slightly early sings after a short note, but not after one that was made long" {
  set_time_limit(5m)
  (address, is_second_sung) = each(("/", true), ("/?beats=211211121112", false))
  tab = open_page(address)
  tab.set_frame_rate(50)
  wait(200ms)
  tab.click("Begin")
  tab.click("Dive")
  wait(4s)
  tab.key_down("space")
  expect left_to_sing(tab) == "11"
  wait(100ms)
  tab.key_up("space")
  wait(250ms)
  tab.key_down("space")
  wait(25ms)
  expect left_to_sing(tab) == "11"
  wait(10ms)
  expect left_to_sing(tab) == if is_second_sung { "10" } else { "11" }
  wait(65ms)
  tab.key_up("space")
  tab.set_frame_rate(5)
  wait(4s)
  expect labels(tab)[..3]
    == ["heard", if is_second_sung { "heard" } else { "still to sing" }, "still to sing"]
}

test "while a tooltip shows, it takes a second Escape to pause" {
  set_time_limit(3m)
  tab = start_diving()
  tab.resize(1280, 800)
  tab.hover("Sound")
  expect becomes_true(2s, () => tab.is_visible(role(:tooltip)))
  tab.press("escape")
  depth = tab.texts(css(".gauges dd"))[0]
  wait(1s)
  expect tab.is_visible("Hold to sing") and tab.texts(css(".gauges dd"))[0] != depth
  tab.press("escape")
  expect tab.is_visible("Resume")
}
