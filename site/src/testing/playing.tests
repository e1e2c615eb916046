// Playing dives and journeys: first the steps, then ways over a numbered ocean, and then Classic.
import test_tabs { BrowserTab, becomes_true, wait }
import ../rules/crossing { Crossing }
import ../rules/fairness
import ../rules/oceans { Ocean }
import ../rules/survey { Survey }
import ../story

pub fn sing_for(tab: BrowserTab, time: Duration) {
  tab.key_down("space")
  wait(time)
  tab.key_up("space")
}

pub fn finish_dive(tab: BrowserTab) { expect becomes_true(30s, () => tab.is_visible("Dive again")) }

// Waits, sings for a while, and waits for the rest of the dive.
pub fn dive_and_sing(tab: BrowserTab, after: Duration, singing: Duration) {
  tab.click("Dive")
  wait(after)
  sing_for(tab, singing)
  finish_dive(tab)
}

pub fn dive_and_hold(tab: BrowserTab, holds: [(Int, Int)]) {
  tab.click("Dive")
  var now = 0
  for (down, up) in holds {
    wait(Duration.from_ms(down - now))
    sing_for(tab, Duration.from_ms(up - down))
    now = up
  }

  finish_dive(tab)
}

pub fn become(tab: BrowserTab, whale: Str) {
  tab.click("Become {whale}")
  expect becomes_true(4s, () => tab.is_visible("Dive"))
}

// After the dive of this crossing, goes on to the next one, or to the finale.
pub fn pass_on(tab: BrowserTab, leg: Size) {
  if leg < 4 { become(tab, story.whales[leg + 1].name) } else { tab.click("Hear what crossed") }
}

// Dives, and taps the first few notes at the earliest safe tenths. With five frames a second a tap
// may be a tenth late, which a safe one forgives.
pub fn dive_safely(tab: BrowserTab, water: Crossing, notes: Size, frame_ms: Int = 200) {
  tab.click("Dive")
  var now = 0
  for safe in fairness.earliest_taps(Survey(water))[..notes] {
    tap_at = safe.ceil_div(frame_ms) * frame_ms
    wait(Duration.from_ms(tap_at - now))
    now = tap_at
    tab.press("space")
  }

  finish_dive(tab)
}

// Plays that way from the first crossing to the finale.
pub fn cross_safely(tab: BrowserTab, ocean: Ocean, notes: Size, frame_ms: Int = 200) {
  for leg, water in ocean.route() {
    dive_safely(tab, water, notes, frame_ms)
    pass_on(tab, leg)
  }
}

// When the button goes down and up on each crossing of Classic. Breach in the usual rhythm loses a
// note with these on every crossing but the first.
pub const classic_holds: List<List<(Int, Int)>> = [
  [(3400, 9400)],
  [(6800, 9400), (15_200, 18_600)],
  [(3000, 4200), (7000, 7200), (9600, 10_800), (18_400, 20_200)],
  [(3600, 6000), (11_400, 11_600), (17_000, 18_400)],
  [(4000, 5400), (8000, 8200), (14_800, 17_600)],
]

// Sings the first three notes from too near the surface, and the other nine in the channel.
pub fn lose_three_notes(tab: BrowserTab) {
  wait(1600ms)
  sing_for(tab, 1s)
  wait(1s)
  sing_for(tab, 5s)
  finish_dive(tab)
}

// On each crossing, two notes of any pitch that are sung from this moment are both heard.
const good_moments = [3400ms, 7s, 3400ms, 3800ms, 4400ms]

// From the start of a dive, gets the first two notes across. With so few, later dives end early.
pub fn send_two_notes(tab: BrowserTab, leg: Size) {
  wait(good_moments[leg])
  sing_for(tab, 500ms)
  finish_dive(tab)
}

// Plays from the first crossing until this one is ready to begin.
pub fn swim_to(tab: BrowserTab, leg: Size) {
  for earlier in 0..leg {
    tab.click("Dive")
    send_two_notes(tab, earlier)
    pass_on(tab, earlier)
  }
}

pub fn cross_with_two_notes(tab: BrowserTab) { swim_to(tab, 5) }

// Plays all five crossings, and brings notes 5 to 8 across. Notes 1 to 3 are sung too shallow, 11
// and 12 too deep for the ridge, 4 under a ship, 10 as the whale rises, and 9 as the ice cracks.
pub fn cross_the_ocean(tab: BrowserTab) {
  tab.click("Dive")
  lose_three_notes(tab)
  become(tab, "Cahow")
  dive_and_sing(tab, after: 6800ms, singing: 5s)
  become(tab, "Pico")
  dive_and_sing(tab, after: 8200ms, singing: 5s)
  become(tab, "Fia")
  dive_and_sing(tab, after: 3400ms, singing: 5s)
  become(tab, "Hekla")
  dive_and_sing(tab, after: 5200ms, singing: 5s)
  expect tab.is_visible("1 drowned by cracking ice.")
  tab.click("Hear what crossed")
}
