import test_tabs { BrowserTab, css, wait }
import ./playing { cross_the_ocean, heading, open_game, open_page }

with test_tabs

const slot = "song-across-the-deep"

fn is_on(tab: BrowserTab, switch: Str) -> Bool { tab.attribute(switch, "aria-pressed") == "true" }

// A narrow window has no room for it.
fn best_in_finale(tab: BrowserTab) -> Text {
  tab.resize(1280, 800)
  tab.texts(css(".finale small")).join(" | ")
}

// The better result comes from another tab, and this one hasn't heard of it when it arrives.
test "a worse journey leaves the best result alone" {
  set_time_limit(5m)
  tab = open_game()
  tab.store(:local, slot, `{"is_muted":true,"has_hints":false,"best":5}`, is_heard: false)
  cross_the_ocean(tab)
  expect heading(tab) == "4 of 12 notes crossed the ocean"
  expect best_in_finale(tab) == "Your best is 5 of 12."
  tab.reload()
  expect tab.is_visible("Your best is 5 of 12") and not is_on(tab, "Sound")
}

test "a better journey replaces the best result, which outlasts a reload" {
  set_time_limit(5m)
  tab = open_game()
  tab.store(:local, slot, `{"is_muted":false,"has_hints":false,"best":3}`)
  cross_the_ocean(tab)
  expect best_in_finale(tab) == "Your best is 4 of 12."
  tab.reload()
  expect tab.is_visible("Your best is 4 of 12")
}

test "two tabs that each change a switch keep both, and the best result" {
  set_time_limit(3m)
  (first, second) = (open_game(), open_game())
  first.store(:local, slot, `{"is_muted":false,"has_hints":false,"best":7}`)
  first.click("Hints")
  second.click("Sound")

  later = open_page("/")
  expect later.is_visible("Your best is 7 of 12")
  later.click("Begin")
  for tab in [first, second, later] { expect is_on(tab, "Hints") and not is_on(tab, "Sound") }
}

test "a reload ends the journey and keeps the song" {
  set_time_limit(3m)
  tab = open_page("/")
  tab.click("Breach")
  tab.click("Begin")
  tab.click("Dive")
  wait(1s)
  tab.reload()
  expect heading(tab) == "Choose a song" and is_on(tab, "Breach")
}
