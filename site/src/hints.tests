import test_tabs { BrowserTab, becomes_true, css, wait }
import ./rules/atlantic
import ./rules/crossing { Crossing }
import ./rules/helpers { fate_of_one_note }
import ./rules/oceans { Ocean }
import ./rules/song { Pitch }
import ./story
import ./testing/opening { open_game, open_page, start_diving }
import ./testing/playing {
  cross_safely, dive_and_sing, dive_safely, finish_dive, pass_on, send_two_notes, sing_for, swim_to,
}
import ./testing/reading { chosen, color_in_sea, heading, labels }

with test_tabs

test "singing whenever the hint says to gets the whole song across" {
  set_time_limit(3m)
  tab = start_diving()
  expect tab.count(css(".prompt")) == 0
  tab.click("Hints")
  expect tab.texts(css(".prompt")) == ["Wait"]
  while tab.count(css(".prompt")) == 1 {
    if tab.is_visible("Sing now") { sing_for(tab, 200ms) } else { wait(200ms) }
  }

  finish_dive(tab)
  expect heading(tab) == "Cahow heard all 12 notes"
}

test "hints are suggested after a loss, until they're on" {
  set_time_limit(3m)
  tab = open_game()
  tab.click("Dive")
  sing_for(tab, 6s)
  finish_dive(tab)
  tab.click("Show me when to sing")
  expect tab.attribute("Hints", "aria-pressed") == "true"
  expect not tab.is_visible("Show me when to sing")
}

fn is_gold(tab: BrowserTab, water: Crossing, ms: Int) -> Bool {
  at = water.singer_at(ms)
  color = color_in_sea(tab, F64(at.x), F64(at.depth))
  color.r > 170 and color.g > 150 and color.r > color.b + 30
}

// Reads the track every half second. The whale covers its ends, and a stretch's round cap blurs the
// moments next to it, so those aren't read.
fn expect_gold_for(tab: BrowserTab, leg: Size, pitches: [Pitch], ocean: Ocean = :classic) {
  water = ocean.route()[leg]
  tab.resize(1280, 800)
  wait(200ms)

  var heard = List<Int>(), in_gold = List<Int>()
  for ms in 3000..water.dive_ms() - 3000 by 500 {
    outcomes = [-300, 0, 300].map(
      offset => pitches.all(pitch => fate_of_one_note(water, ms + offset, pitch) == :heard)
    )
    if outcomes.has(not outcomes[0]) { continue }
    if outcomes[0] { heard.push(ms) }
    if is_gold(tab, water, ms) { in_gold.push(ms) }
  }

  expect in_gold == heard and heard.size >= 5
  tab.resize(500, 640)
}

// The song's first note is the lowest and its second the highest, and only those two go on. Under
// the ships and in the rain, they have to be sung at different times.
test "on every crossing, the gold is where the next note would be heard" {
  set_time_limit(5m)
  tab = open_page("/?song=073333333333")
  tab.click("Begin")
  tab.click("Hints")
  for leg in 0..5 {
    expect_gold_for(tab, leg, [0])
    tab.click("Dive")
    tab.press("space")
    tab.click("Pause")
    expect_gold_for(tab, leg, [7])

    tab.click("Restart the dive")
    send_two_notes(tab, leg)

    // Afterward the gold is for both notes. The whale has to rise out of their way.
    if leg is 2 | 3 {
      wait(20s)
      expect_gold_for(tab, leg, [0, 7])
    }

    pass_on(tab, leg)
  }
}

// The page is compared with the rules as they run in this test, which has played nothing before.
test "after a journey over Ocean 999, Ocean 417 has its own seas, words and gold" {
  set_time_limit(10m)
  tab = open_page("/?song=073333333333&ocean=999")
  tab.click("Begin")
  tab.click("Hints")
  expect_gold_for(tab, 0, [0], ocean: :numbered(999))
  cross_safely(tab, :numbered(999), 1)
  tab.click("Sing again")
  tab.type("Ocean", "417")
  tab.click("Begin")

  ocean = Ocean.numbered(417)
  for leg, water in ocean.route() {
    chapter = story.chapters(ocean)[leg]
    expect heading(tab) == chapter.title and tab.is_visible(chapter.advice)
    expect_gold_for(tab, leg, [0], ocean)
    dive_safely(tab, water, 2)
    expect labels(tab)[..2] == ["heard", "heard"]
    pass_on(tab, leg)
  }
}

test "after a dive, the gold doesn't cover the place where the gale drowned a high note" {
  set_time_limit(5m)
  tab = open_page("/?song=077777777777")
  tab.click("Begin")
  swim_to(tab, 3)
  dive_and_sing(tab, after: 10s, singing: 500ms)
  expect labels(tab)[..2] == ["heard", "drowned by rain"]

  tab.click("Show me when to sing")
  wait(20s)
  tab.resize(1280, 800)
  wait(200ms)
  expect is_gold(tab, atlantic.route[3], 9200)
  expect not is_gold(tab, atlantic.route[3], 10_700)
}

test "after a dive, notes that were lost on earlier crossings don't narrow the gold" {
  set_time_limit(5m)
  tab = open_page("/?song=007777777777")
  tab.click("Begin")
  tab.click("Hints")
  swim_to(tab, 3)
  tab.click("Dive")
  finish_dive(tab)
  expect_gold_for(tab, 3, [0])
}

test "a stretch that's a single tenth of a second is drawn too" {
  set_time_limit(3m)
  water = atlantic.route[0]
  expect [17_500, 17_600, 17_700].map(ms => fate_of_one_note(water, ms, pitch: 7) == :heard)
    == [false, true, false]
  tab = open_page("/?song=777777777777")
  tab.click("Begin")
  tab.click("Hints")
  tab.resize(1280, 800)
  wait(400ms)
  expect is_gold(tab, water, 17_600)
}

test "README.md's example plays as it says, even for someone who is a second late" {
  set_time_limit(3m)
  tab = open_page("/?song=201231201321")
  expect chosen(tab) == "Lullaby in Classic"
  for button in ["Begin", "Hints", "Dive"] { tab.click(button) }
  expect becomes_true(4s, () => tab.is_visible("Sing now"))
  wait(each(0s, 1s))
  tab.key_down("space")
  expect becomes_true(6s, () => tab.is_visible("Listening…"))
  tab.key_up("space")
  finish_dive(tab)
  expect heading(tab) == "Cahow heard all 12 notes"
  expect tab.is_visible("Nothing was lost on this crossing.") and tab.is_focused("Become Cahow")
}
