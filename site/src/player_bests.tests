import test_tabs { BrowserTab, becomes_true, css, wait }
import ./testing/opening { open_game, open_page }
import ./testing/playing {
  cross_safely, cross_the_ocean, cross_with_two_notes, finish_dive, pass_on,
}
import ./testing/reading { heading, is_on }

with test_tabs

const slot = "song-across-the-deep"

fn best_in_finale(tab: BrowserTab) -> Text { tab.texts(css(".finale small")).join(" | ") }

// The better result comes from another tab, and this one hasn't heard of it when it arrives.
test "a worse journey leaves the best result alone" {
  set_time_limit(5m)
  tab = open_game()
  tab.store(:local, slot, `{"is_muted":true,"has_hints":false,"best":5}`, is_heard: false)
  cross_the_ocean(tab)
  expect heading(tab) == "4 of 12 notes crossed the ocean"
  expect best_in_finale(tab) == "Your best is 5 of 12."
  tab.reload()
  expect tab.is_visible("Your best is 5 of 12") and not is_on(tab, "Sound")
}

test "a better journey replaces the best result, which outlasts a reload" {
  set_time_limit(5m)
  tab = open_game()
  tab.store(:local, slot, `{"is_muted":false,"has_hints":false,"best":3}`)
  cross_the_ocean(tab)
  expect best_in_finale(tab) == "Your best is 4 of 12."
  tab.reload()
  expect tab.is_visible("Your best is 4 of 12")
}

test "a saved best of 99 counts as none, and the next journey replaces it" {
  set_time_limit(5m)
  tab = open_page("/")
  tab.store(:local, slot, `{"is_muted":false,"has_hints":true,"best":99}`)
  tab.reload()
  expect tab.texts(css(".eyebrow")) == ["Six whales · five crossings"]
  tab.click("Begin")
  expect is_on(tab, "Hints")

  // Eight notes are sung on each crossing, whenever the hint says to.
  for leg in 0..5 {
    tab.click("Dive")
    for _ in 0..8 {
      expect becomes_true(20s, () => tab.is_visible("Sing now"))
      tab.press("space")
      wait(800ms)
    }

    finish_dive(tab)
    pass_on(tab, leg)
  }

  expect best_in_finale(tab) == "Your best is 8 of 12."
  expect tab.stored(:local, slot) == `{"is_muted":false,"has_hints":true,"best":8}`
}

test "a saved best shows only if a journey could have earned it, and never costs the switches" {
  set_time_limit(5m)
  earned = List.filled_by(12, i => "{i + 1}")
  others: List<Text> = ["0", "-1", "13", "12.5", "-0.5", "1e30", "99999999999999999999", "null"]
  tab = open_page("/")
  for saved_best in earned + others {
    tab.store(:local, slot, `{"is_muted":true,"has_hints":true,"best":` + saved_best + `}`)
    tab.reload()
    shown = if earned.has(saved_best) {
      "Your best is {saved_best} of 12"
    } else {
      "Six whales · five crossings"
    }

    expect tab.texts(css(".eyebrow")) == [shown]
    tab.click("Begin")
    expect is_on(tab, "Hints") and not is_on(tab, "Sound")
  }
}

fn key_of(number: Int) -> Text { "song-across-the-deep/ocean/{number}" }

const no_best = "Six whales · five crossings"

fn best_shown(tab: BrowserTab) -> Text { tab.texts(css(".eyebrow")).join(" | ") }

fn best_at(tab: BrowserTab, address: Str) -> Text {
  tab.visit(address)
  best_shown(tab)
}

fn get_across(tab: BrowserTab, number: Int, notes: Size) {
  tab.click("Begin")
  cross_safely(tab, :numbered(number), notes)
  expect heading(tab) == "{notes} of 12 notes crossed the ocean"
}

test "an old best is Classic's, and journeys over 417 raise only that ocean's" {
  set_time_limit(10m)
  before = `{"is_muted":false,"has_hints":true,"best":9}`
  tab = open_page("/")
  tab.store(:local, slot, before)
  expect best_at(tab, "/") == "Your best is 9 of 12" and best_at(tab, "/?ocean=417") == no_best
  tab.set_frame_rate(5)
  tab.click("Begin")
  expect is_on(tab, "Hints")
  tab.click("Start over")

  for notes in [5, 3] {
    get_across(tab, 417, notes)
    for (width, height) in [(1280, 800), (390, 800), (844, 390), (500, 640)] {
      tab.resize(width, height)
      expect best_in_finale(tab) == "Your best is 5 of 12."
    }

    tab.click("Sing again")
  }

  tab.reload()
  expect best_shown(tab) == "Your best is 5 of 12" and best_at(tab, "/") == "Your best is 9 of 12"
  expect tab.stored(:local, slot) == before
  expect tab.stored_keys(:local).sorted() == [Text(slot), key_of(417)]
}

test "two tabs keep each other's bests, and an impossible one costs only its own ocean" {
  set_time_limit(10m)
  (first, second) = (open_page("/?ocean=1"), open_page("/?ocean=2"))
  second.hide()
  get_across(first, 1, 7)
  first.hide()
  second.show()
  get_across(second, 2, 4)
  first.show()
  for tab in [first, second] {
    expect best_at(tab, "/?ocean=1") == "Your best is 7 of 12"
    expect best_at(tab, "/?ocean=2") == "Your best is 4 of 12"
  }

  first.store(:local, key_of(1), "99")
  expect best_at(first, "/?ocean=1") == no_best
  expect best_at(first, "/?ocean=2") == "Your best is 4 of 12"
}

test "a best that another tab saves shows at once" {
  set_time_limit(3m)
  tab = open_page("/?ocean=999")
  tab.store(:local, key_of(999), "12")
  expect best_shown(tab) == "Your best is 12 of 12"
}

test "a journey never lowers a best that this tab hasn't heard of, but replaces an impossible one" {
  set_time_limit(10m)
  (saved_best, expected) = each(("6", "6"), ("99", "2"))
  tab = open_page("/?ocean=52")
  tab.store(:local, key_of(52), saved_best, is_heard: false)
  get_across(tab, 52, 2)
  expect best_in_finale(tab) == "Your best is {expected} of 12."
  expect tab.stored(:local, key_of(52)) == expected
}

test "a best that the browser won't save still shows, with a warning" {
  set_time_limit(5m)
  tab = open_page("/?ocean=52")
  tab.set_storage_full(true)
  get_across(tab, 52, 2)
  expect tab.is_visible("Your best couldn’t be saved on this device.")
  expect best_in_finale(tab) == "Your best is 2 of 12."
}

test "Classic's best counts until a reload if the browser won't save it, and a notice says so" {
  set_time_limit(5m)
  tab = open_game()
  tab.set_storage_full(true)
  cross_with_two_notes(tab)
  expect best_in_finale(tab) == "Your best is 2 of 12."
  expect tab.is_visible("Your changes couldn't be saved on this device.")
  tab.press_in("Sing again", "enter")
  expect best_shown(tab) == "Your best is 2 of 12"
  tab.reload()
  expect best_shown(tab) == no_best
}
