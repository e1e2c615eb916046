// Whole songs that are played through the page, from the first crossing to the last.
import test_tabs { BrowserTab, css }
import ./story
import ./testing/opening { open_page }
import ./testing/playing { classic_holds, cross_safely, dive_and_hold, pass_on }
import ./testing/reading { heading, ocean_named }

with test_tabs

test "an address with no ocean opens Classic, which plays as it always has" {
  set_time_limit(5m)
  tab = open_page("/?song=145676453576")
  tab.click("Begin")
  expect ocean_named(tab) == "Classic"
  for leg, holds in classic_holds {
    dive_and_hold(tab, holds)
    expect tab.texts(css(".tally li"))[2] == "{12 - leg} heard"
    pass_on(tab, leg)
  }
}

// Every song is played over every ocean in rules/replay.tests. These three go through the page.
fn expect_to_cross_whole(tab: BrowserTab, number: Int) {
  tab.set_frame_rate(10)
  tab.click("Begin")
  expect ocean_named(tab) == "Ocean {number}"
  cross_safely(tab, :numbered(number), 12, frame_ms: 100)
  expect heading(tab) == "The whole song crossed the ocean"
  expect ocean_named(tab) == "Ocean {number}"
  expect tab.texts(css(".legs li"))
    == story.chapters(:numbered(number)).map(chapter => "{chapter.title} none lost")
}

test "the lowest song crosses Ocean 1 whole" {
  set_time_limit(10m)
  expect_to_cross_whole(open_page("/?song=000000000000&ocean=1"), 1)
}

test "the highest song crosses Ocean 417 whole" {
  set_time_limit(10m)
  expect_to_cross_whole(open_page("/?song=777777777777&ocean=417"), 417)
}

test "a song of both crosses Ocean 999 whole" {
  set_time_limit(10m)
  expect_to_cross_whole(open_page("/?song=070707070707&ocean=999"), 999)
}
