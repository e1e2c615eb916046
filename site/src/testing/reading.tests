// Reading back what the page shows.
import test_tabs { BrowserTab, TestColor, css }

pub fn heading(tab: BrowserTab) -> Text { tab.texts(css("h2")).join(" | ") }

pub fn is_on(tab: BrowserTab, switch: Str) -> Bool {
  tab.attribute(switch, "aria-pressed") == "true"
}

pub fn ocean_named(tab: BrowserTab) -> Text { tab.texts(css(".ocean-name")).join(" | ") }

// The first screen's song and ocean, as in "Lullaby in Ocean 52". The field and the Classic button
// have to agree with it.
pub fn chosen(tab: BrowserTab) -> Text {
  ocean = ocean_named(tab)
  expect tab.value("Ocean") == (ocean.strip_prefix("Ocean ") else "")
  expect is_on(tab, "Classic") == (ocean == "Classic")
  presets = tab.texts(css(".presets [aria-pressed=true]"))
  "{if presets.is_empty() { "No preset" } else { presets.join(" | ") }} in {ocean}"
}

pub fn tally(tab: BrowserTab) -> Text { tab.texts(css(".tally li")).join(", ") }

// The canvas shows 10,000 units across, and 2,400 meters under a sky that takes a fifth of it.
pub fn color_in_sea(tab: BrowserTab, x: F64, depth: F64) -> TestColor {
  box = tab.bounding_box(css("canvas"))
  tab.color_at(css("canvas"), box.width * x / 10_000.0, box.height * (0.2 + 0.8 * depth / 2400.0))
}

// What a score says of each of its twelve notes.
pub fn labels(tab: BrowserTab, score: Str = ".score") -> List<Text> {
  List.filled_by(12, i => {
    label = tab.name_of(css("{score} li:nth-of-type({i + 1})"))
    Text(label.strip_prefix("Note {i + 1}: ") else panic("\"{label}\" is out of place"))
  })
}

// The numbers of the notes that a score draws twice as wide as its narrowest.
pub fn wide_notes(tab: BrowserTab, score: Str = ".score") -> List<Int> {
  widths = tab.bounding_boxes(css("{score} .bead")).map(box => box.width)
  beat = widths.min() else panic("a score has twelve beads")
  expect widths.all(width => width.is_near(beat, 1.0) or width.is_near(2.0 * beat, 1.0))
  List.filled_by(12, i => i + 1).filter(number => widths[number - 1] > 1.5 * beat)
}
