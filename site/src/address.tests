import test_tabs { wait }
import ./rules/tunes
import ./testing/opening { open_page }
import ./testing/reading { heading, is_on, labels, ocean_named, wide_notes }

with test_tabs

test "a preset or a moved note keeps the ocean, and so does the link" {
  set_time_limit(3m)
  tab = open_page("/?ocean=417")
  tab.click("Breach")
  tab.type("Pitch of note 1", "7")
  tab.click("Copy a link")
  expect (tab.copied() else "").ends_with("/?song=745676453576&ocean=417")
  wait(1s)
  expect tab.address() == "/?song=745676453576&ocean=417"
}

test "Back leaves a journey in its ocean, and Start over then goes by the address" {
  set_time_limit(3m)
  tab = open_page("/?song=145676453576&beats=211211221112&ocean=417")
  breach = labels(tab)
  for button in ["Lullaby", "Classic", "Begin"] { tab.click(button) }
  tab.back()
  tab.back()
  expect ocean_named(tab) == "Classic" and wide_notes(tab) == [4, 8, 12]
  tab.click("Start over")
  expect ocean_named(tab) == "Ocean 417" and wide_notes(tab) == [1, 4, 7, 8, 12]
  expect labels(tab) == breach and breach[..4] == ["low C", "G", "high A", "high C"]
}

test "a reload ends the journey and keeps the song" {
  set_time_limit(3m)
  tab = open_page("/")
  tab.click("Breach")
  tab.click("Begin")
  tab.click("Dive")
  wait(1s)
  tab.reload()
  expect heading(tab) == "Choose a song" and is_on(tab, "Breach")
}

type Move = move_a_note | choose_a_preset | reload

// There's no wait between the moves, so each has to be kept at once.
test "a reload keeps the song, and Back returns to each one that a preset replaced" {
  set_time_limit(10m)
  tab = open_page("/?song=707070707070")
  var replaced = List<List<Text>>()
  for i, move in [each(Move.all), each(Move.all), each(Move.all)] {
    before = labels(tab)
    match move {
      :move_a_note => tab.type("Pitch of note {i + 1}", "5")
      :choose_a_preset => {
        tab.click(tunes.presets[i].title)
        replaced.push(before)
      }
      :reload => tab.reload()
    }

    if move == :reload { expect labels(tab) == before }
  }

  for song in reverse replaced {
    tab.back()
    expect labels(tab) == song
  }
}
