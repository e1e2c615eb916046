import test_tabs { BrowserTab, css, wait }
import ./playing {
  become, classic_holds, cross_safely, dive_and_hold, heading, is_on, labels, open_page, wide_notes,
}
import ./rules/tunes
import ./story

with test_tabs

fn ocean_named(tab: BrowserTab) -> Text { tab.texts(css(".ocean-name")).join(" | ") }

test "an address with no ocean opens Classic, which plays as it always has" {
  set_time_limit(5m)
  tab = open_page("/?song=145676453576")
  tab.click("Begin")
  expect ocean_named(tab) == "Classic"
  for leg, holds in classic_holds {
    dive_and_hold(tab, holds)
    expect tab.texts(css(".tally li"))[2] == "{12 - leg} heard"
    if leg < 4 { become(tab, story.whales[leg + 1].name) }
  }
}

// Every song is played over every ocean in rules/replay.tests. These three go through the page.
fn expect_to_cross_whole(tab: BrowserTab, number: Int) {
  tab.set_frame_rate(10)
  tab.click("Begin")
  expect ocean_named(tab) == "Ocean {number}"
  cross_safely(tab, :numbered(number), 12, frame_ms: 100)
  expect heading(tab) == "The whole song crossed the ocean"
  expect ocean_named(tab) == "Ocean {number}"
  expect tab.texts(css(".legs li"))
    == story.chapters(:numbered(number)).map(chapter => "{chapter.title} none lost")
}

test "the lowest song crosses Ocean 1 whole" {
  set_time_limit(10m)
  expect_to_cross_whole(open_page("/?song=000000000000&ocean=1"), 1)
}

test "the highest song crosses Ocean 417 whole" {
  set_time_limit(10m)
  expect_to_cross_whole(open_page("/?song=777777777777&ocean=417"), 417)
}

test "a song of both crosses Ocean 999 whole" {
  set_time_limit(10m)
  expect_to_cross_whole(open_page("/?song=070707070707&ocean=999"), 999)
}

test "a preset or a moved note keeps the ocean, and so does the link" {
  set_time_limit(3m)
  tab = open_page("/?ocean=417")
  tab.click("Breach")
  tab.type("Pitch of note 1", "7")
  tab.click("Copy a link")
  expect (tab.copied() else "").ends_with("/?song=745676453576&ocean=417")
  wait(1s)
  expect tab.address() == "/?song=745676453576&ocean=417"
}

test "Back leaves a journey in its ocean, and Start over then goes by the address" {
  set_time_limit(3m)
  tab = open_page("/?song=145676453576&beats=211211221112&ocean=417")
  breach = labels(tab)
  for button in ["Lullaby", "Classic", "Begin"] { tab.click(button) }
  tab.back()
  tab.back()
  expect ocean_named(tab) == "Classic" and wide_notes(tab) == [4, 8, 12]
  tab.click("Start over")
  expect ocean_named(tab) == "Ocean 417" and wide_notes(tab) == [1, 4, 7, 8, 12]
  expect labels(tab) == breach and breach[..4] == ["low C", "G", "high A", "high C"]
}

test "a reload ends the journey and keeps the song" {
  set_time_limit(3m)
  tab = open_page("/")
  tab.click("Breach")
  tab.click("Begin")
  tab.click("Dive")
  wait(1s)
  tab.reload()
  expect heading(tab) == "Choose a song" and is_on(tab, "Breach")
}

type Move = move_a_note | choose_a_preset | reload

// There's no wait between the moves, so each has to be kept at once.
test "a reload keeps the song, and Back returns to each one that a preset replaced" {
  set_time_limit(10m)
  tab = open_page("/?song=707070707070")
  var replaced = List<List<Text>>()
  for i, move in [each(Move.all), each(Move.all), each(Move.all)] {
    before = labels(tab)
    match move {
      :move_a_note => tab.type("Pitch of note {i + 1}", "5")
      :choose_a_preset => {
        tab.click(tunes.presets[i].title)
        replaced.push(before)
      }
      :reload => tab.reload()
    }

    if move == :reload { expect labels(tab) == before }
  }

  for song in reverse replaced {
    tab.back()
    expect labels(tab) == song
  }
}
