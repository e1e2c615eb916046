import test_tabs { css, wait }
import ./playing { finish_dive, heading, open_game, sing_for, start_diving }

with test_tabs

test "singing whenever the hint says to gets the whole song across" {
  set_time_limit(3m)
  tab = start_diving()
  expect tab.count(css(".prompt")) == 0
  tab.click("Hints")
  expect tab.texts(css(".prompt")) == ["Wait"]
  while tab.count(css(".prompt")) == 1 {
    if tab.is_visible("Sing now") { sing_for(tab, 200ms) } else { wait(200ms) }
  }

  finish_dive(tab)
  expect heading(tab) == "Cahow heard all 12 notes"
}

test "hints are suggested after a loss, until they're on" {
  set_time_limit(3m)
  tab = open_game()
  tab.click("Dive")
  sing_for(tab, 6s)
  finish_dive(tab)
  tab.click("Show me when to sing")
  expect tab.attribute("Hints", "aria-pressed") == "true"
  expect not tab.is_visible("Show me when to sing")
}
