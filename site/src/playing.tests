// A fake speaker, and steps that the page tests share.
import test_tabs { BoundingBox, BrowserTab, TestColor, becomes_true, css, open_blank_tab, wait }
import ./rules/crossing { Crossing }
import ./rules/fairness
import ./rules/noise { Racket }
import ./rules/oceans { Ocean }
import ./rules/song { Note }
import ./rules/survey { Survey }
import ./sound/speaker { Speaker, Voice }
import ./story

pub data SilentSpeaker {}

pub SilentSpeaker is Speaker {
  fn wake(self) {}
  fn sing(self, _note: Note, _voice: Voice) {}
  fn thud(self) {}
  fn hush(self) {}
  fn set_din(self, _racket: Racket?, _excess: Int) {}
  fn set_muted(self, _is_muted: Bool) {}
}

// Every frame is painted in software, so these tests use a small window and few frames.
pub fn open_page(address: Str, is_motion_reduced: Bool = false) -> BrowserTab {
  tab = open_blank_tab()
  if is_motion_reduced { tab.set_reduced_motion(true) }
  tab.resize(500, 640)
  tab.visit(address)
  tab.set_frame_rate(5)
  tab
}

// Phones held either way, and a desktop.
pub const window_sizes: List<(Int, Int)> = [
  (320, 568), (390, 664), (390, 800), (568, 320), (667, 375), (844, 390), (1280, 800),
]

pub type Pointer = mouse | finger

// Presses whatever is at this point of the window.
pub fn press_at(tab: BrowserTab, pointer: Pointer, point: (F64, F64), held: Duration = 0s) {
  page = css(if tab.count(css("dialog[open]")) > 0 { "dialog" } else { ".game" })
  corner = tab.bounding_box(page)
  (x, y) = (point.0 - corner.x, point.1 - corner.y)
  match pointer {
    :mouse => {
      tab.point_at(page, x, y)
      tab.pointer_down()
      wait(held)
      tab.pointer_up()
    }
    :finger => {
      tab.finger_down(page, x, y)
      wait(held)
      tab.finger_up()
    }
  }
}

pub fn middle(box: BoundingBox) -> (F64, F64) {
  (box.x + box.width / 2.0, box.y + box.height / 2.0)
}

pub fn open_game() -> BrowserTab {
  tab = open_page("/")
  tab.click("Begin")
  tab
}

pub fn start_diving() -> BrowserTab {
  tab = open_game()
  tab.click("Dive")
  tab
}

pub fn sing_for(tab: BrowserTab, time: Duration) {
  tab.key_down("space")
  wait(time)
  tab.key_up("space")
}

pub fn finish_dive(tab: BrowserTab) { expect becomes_true(30s, () => tab.is_visible("Dive again")) }

pub fn heading(tab: BrowserTab) -> Text { tab.texts(css("h2")).join(" | ") }

pub fn is_on(tab: BrowserTab, switch: Str) -> Bool {
  tab.attribute(switch, "aria-pressed") == "true"
}

pub fn ocean_named(tab: BrowserTab) -> Text { tab.texts(css(".ocean-name")).join(" | ") }

pub fn tally(tab: BrowserTab) -> Text { tab.texts(css(".tally li")).join(", ") }

// The canvas shows 10,000 units across, and 2,400 meters under a sky that takes a fifth of it.
pub fn color_in_sea(tab: BrowserTab, x: F64, depth: F64) -> TestColor {
  box = tab.bounding_box(css("canvas"))
  tab.color_at(css("canvas"), box.width * x / 10_000.0, box.height * (0.2 + 0.8 * depth / 2400.0))
}

// What a score says of each of its twelve notes.
pub fn labels(tab: BrowserTab, score: Str = ".score") -> List<Text> {
  List.filled_by(12, i => {
    label = tab.name_of(css("{score} li:nth-of-type({i + 1})"))
    Text(label.strip_prefix("Note {i + 1}: ") else panic("\"{label}\" is out of place"))
  })
}

// The numbers of the notes that a score draws twice as wide as its narrowest.
pub fn wide_notes(tab: BrowserTab, score: Str = ".score") -> List<Int> {
  widths = tab.bounding_boxes(css("{score} .bead")).map(box => box.width)
  beat = widths.min() else panic("a score has twelve beads")
  expect widths.all(width => width.is_near(beat, 1.0) or width.is_near(2.0 * beat, 1.0))
  List.filled_by(12, i => i + 1).filter(number => widths[number - 1] > 1.5 * beat)
}

// When the button goes down and up on each crossing of Classic. Breach in the usual rhythm loses a
// note with these on every crossing but the first.
pub const classic_holds: List<List<(Int, Int)>> = [
  [(3400, 9400)],
  [(6800, 9400), (15_200, 18_600)],
  [(3000, 4200), (7000, 7200), (9600, 10_800), (18_400, 20_200)],
  [(3600, 6000), (11_400, 11_600), (17_000, 18_400)],
  [(4000, 5400), (8000, 8200), (14_800, 17_600)],
]

pub fn dive_and_hold(tab: BrowserTab, holds: [(Int, Int)]) {
  tab.click("Dive")
  var now = 0
  for (down, up) in holds {
    wait(Duration.from_ms(down - now))
    sing_for(tab, Duration.from_ms(up - down))
    now = up
  }

  finish_dive(tab)
}

// Sings the first three notes from too near the surface, and the other nine in the channel.
pub fn lose_three_notes(tab: BrowserTab) {
  wait(1600ms)
  sing_for(tab, 1s)
  wait(1s)
  sing_for(tab, 5s)
  finish_dive(tab)
}

pub fn become(tab: BrowserTab, whale: Str) {
  tab.click("Become {whale}")
  expect becomes_true(4s, () => tab.is_visible("Dive"))
}

// Waits, sings for a while, and waits for the rest of the dive.
pub fn dive_and_sing(tab: BrowserTab, after: Duration, singing: Duration) {
  tab.click("Dive")
  wait(after)
  sing_for(tab, singing)
  finish_dive(tab)
}

// On each crossing, two notes of any pitch that are sung from this moment are both heard.
const good_moments = [3400ms, 7s, 3400ms, 3800ms, 4400ms]

// From the start of a dive, gets the first two notes across. With so few, later dives end early.
pub fn send_two_notes(tab: BrowserTab, leg: Size) {
  wait(good_moments[leg])
  sing_for(tab, 500ms)
  finish_dive(tab)
}

// Plays from the first crossing until this one is ready to begin.
pub fn swim_to(tab: BrowserTab, leg: Size) {
  for earlier in 0..leg {
    tab.click("Dive")
    send_two_notes(tab, earlier)
    become(tab, story.whales[earlier + 1].name)
  }
}

// Plays all five crossings, and brings notes 5 to 8 across. Notes 1 to 3 are sung too shallow, 11
// and 12 too deep for the ridge, 4 under a ship, 10 as the whale rises, and 9 as the ice cracks.
pub fn cross_the_ocean(tab: BrowserTab) {
  tab.click("Dive")
  lose_three_notes(tab)
  become(tab, "Cahow")
  dive_and_sing(tab, after: 6800ms, singing: 5s)
  become(tab, "Pico")
  dive_and_sing(tab, after: 8200ms, singing: 5s)
  become(tab, "Fia")
  dive_and_sing(tab, after: 3400ms, singing: 5s)
  become(tab, "Hekla")
  dive_and_sing(tab, after: 5200ms, singing: 5s)
  expect tab.is_visible("1 drowned by cracking ice.")
  tab.click("Hear what crossed")
}

// Dives, and taps the first few notes at the earliest safe tenths. With five frames a second a tap
// may be a tenth late, which a safe one forgives.
pub fn dive_safely(tab: BrowserTab, water: Crossing, notes: Size, frame_ms: Int = 200) {
  tab.click("Dive")
  var now = 0
  for safe in fairness.earliest_taps(Survey(water))[..notes] {
    tap_at = safe.ceil_div(frame_ms) * frame_ms
    wait(Duration.from_ms(tap_at - now))
    now = tap_at
    tab.press("space")
  }

  finish_dive(tab)
}

// Plays that way from the first crossing to the finale.
pub fn cross_safely(tab: BrowserTab, ocean: Ocean, notes: Size, frame_ms: Int = 200) {
  for leg, water in ocean.route() {
    dive_safely(tab, water, notes, frame_ms)
    if leg < 4 { become(tab, story.whales[leg + 1].name) }
  }

  tab.click("Hear what crossed")
}
