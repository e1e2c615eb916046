import test_tabs { css, wait }
import ./testing/listening { SilentSpeaker }
import ./testing/opening { open_page }
import ./testing/reading { labels }

with test_tabs, Speaker = SilentSpeaker {}

fn pitches_played() -> List<Int> { Speaker.sing.calls.map(call => Int(call.args.note.pitch)) }

test "the page is silent until a song is chosen, and then plays that song" {
  set_time_limit(3m)
  tab = open_page("/")
  wait(1s)
  expect pitches_played().is_empty() and tab.attribute("Homeward", "aria-pressed") == "true"
  tab.click("Lullaby")
  wait(6s)
  expect pitches_played() == [2, 0, 1, 2, 3, 1, 2, 0, 1, 3, 2, 1]
  expect labels(tab)[..3] == ["low D", "low A", "low C"]
}

test "a note that's moved is in the link, and is what a friend's whale sings" {
  set_time_limit(3m)
  tab = open_page("/")
  tab.type("Pitch of note 1", "7")
  expect pitches_played() == [7] and tab.attribute("Homeward", "aria-pressed") == "false"
  tab.click("Copy a link")
  expect (tab.copied() else "").ends_with("/?song=734565434210")

  wait(1s)
  friend = open_page(tab.address())
  friend.click("Begin")
  friend.click("Dive")
  friend.press("space")
  expect pitches_played() == [7, 7]
}

test "a bead can be dragged from the bottom of its column to the top" {
  set_time_limit(3m)
  tab = open_page("/")
  box = tab.bounding_box("Pitch of note 12")
  tab.point_at("Pitch of note 12", box.width / 2.0, box.height - 4.0)
  tab.pointer_down()
  tab.point_at("Pitch of note 12", box.width / 2.0, 2.0)
  tab.pointer_up()
  expect labels(tab)[11] == "high D"

  beads = tab.bounding_boxes(css(".bead"))
  expect beads[3].width.is_near(2.0 * beads[0].width, 1.0)
}

test "a damaged link opens the first song" {
  set_time_limit(3m)
  tab = open_page("/?song=99<b>")
  expect tab.attribute("Homeward", "aria-pressed") == "true"
}

test "beginning or Stop ends a song that's being played" {
  set_time_limit(3m)
  tab = open_page("/")
  tab.click("Listen")
  tab.click(each("Begin", "Stop"))
  wait(2s)
  expect pitches_played() == [1]
}

test "a song of your own isn't lost by listening to a preset" {
  set_time_limit(3m)
  tab = open_page("/")
  tab.type("Pitch of note 1", "7")
  wait(1s)
  own = labels(tab)
  tab.click("Lullaby")
  wait(1s)
  expect labels(tab) != own
  tab.back()
  expect labels(tab) == own
}

test "Back during a journey doesn't change the song that's being sung" {
  set_time_limit(3m)
  tab = open_page("/?song=707070707070")
  tab.click("Lullaby")
  tab.click("Begin")
  tab.click("Dive")
  tab.back()
  tab.press("space")
  expect pitches_played() == [2, 2]
}
