import test_tabs { wait }
import ./testing/listening { SilentSpeaker, sung_by }
import ./testing/opening { open_game, open_page, start_diving }
import ./testing/playing { lose_three_notes, sing_for }

fn is_silenced() -> Bool { Speaker.set_muted.calls.last()?.args.is_muted else false }

test "every note is sung aloud, and those that arrive are heard once from afar"
    with test_tabs, Speaker = SilentSpeaker {} {
  set_time_limit(3m)
  lose_three_notes(start_diving())
  expect sung_by(:singer) == [1, 2, 3, 4, 5, 6, 7, 8, 9, 10, 11, 12]
  expect sung_by(:listener) == [4, 5, 6, 7, 8, 9, 10, 11, 12]
  expect Speaker.thud.calls.is_empty()
}

test "a note from the surface ends in a thud" with test_tabs, Speaker = SilentSpeaker {} {
  set_time_limit(3m)
  sing_for(start_diving(), 100ms)
  wait(2s)
  expect Speaker.thud.calls.size == 1 and sung_by(:listener).is_empty()
}

// A reload hides the page as it goes, and Chromium won't reach a fake then. So this has real audio.
test "the sound stays off after a reload" with test_tabs {
  set_time_limit(3m)
  tab = open_game()
  tab.click("Sound")
  tab.reload()
  expect tab.attribute("Sound", "aria-pressed") == "false"
}

test "a saved choice, the button and a hidden tab each turn the sound off"
    with test_tabs, Speaker = SilentSpeaker {} {
  set_time_limit(3m)
  open_page("/").click("Sound")
  tab = open_game()
  expect is_silenced()
  tab.click("Sound")
  expect not is_silenced()
  tab.hide()
  expect is_silenced()
  tab.show()
  expect not is_silenced()
}
