import test_tabs { BrowserTab, css, wait }
import ./testing/opening { open_page }
import ./testing/reading { chosen, color_in_sea, heading, ocean_named }

with test_tabs

const refusal = "Oceans are numbered 1 to 999."
const bad_numbers: List<Text> = ["0", "1000", "-3", "4.5", "abc", ""]

fn enter_number(tab: BrowserTab, text: Str) {
  tab.type("Ocean", text)
  tab.press("enter")
}

test "the song and the ocean keep each other, Back undoes a change, and a journey keeps both" {
  set_time_limit(3m)
  tab = open_page("/?song=201231201321&ocean=417")
  expect chosen(tab) == "Lullaby in Ocean 417"
  tab.click("Breach")
  expect chosen(tab) == "Breach in Ocean 417"
  enter_number(tab, "52")
  expect chosen(tab) == "Breach in Ocean 52"
  tab.reload()
  expect chosen(tab) == "Breach in Ocean 52"
  tab.click("Copy a link")
  expect (tab.copied() else "").ends_with("/?song=145676453576&ocean=52")

  tab.back()
  expect chosen(tab) == "Breach in Ocean 417"
  tab.click("Begin")
  tab.back()
  expect tab.address() == "/?song=201231201321&ocean=417"
  expect ocean_named(tab) == "Ocean 417"
  expect tab.attribute(css(".bead:nth-of-type(5)"), "style") is some(style)
    and style.contains("--pitch: 7")
}

test "Classic takes the number out of the address, and choosing an ocean twice is one step" {
  set_time_limit(3m)
  tab = open_page("/")
  expect chosen(tab) == "Homeward in Classic" and not tab.is_visible(refusal)
  enter_number(tab, "7")
  enter_number(tab, "007")
  expect chosen(tab) == "Homeward in Ocean 7"
  tab.click("Classic")
  tab.click("Classic")
  wait(1s)
  expect chosen(tab) == "Homeward in Classic" and tab.address() == "/?song=134565434210"
  tab.back()
  expect chosen(tab) == "Homeward in Ocean 7"
  tab.back()
  expect chosen(tab) == "Homeward in Classic"
}

test "an address with a bad number opens Classic with its song, and says why" {
  set_time_limit(3m)
  tab = open_page("/")
  for bad in bad_numbers {
    tab.visit("/?song=201231201321&ocean={bad}")
    expect chosen(tab) == "Lullaby in Classic" and tab.is_visible(refusal)
  }

  tab.click("Classic")
  expect not tab.is_visible(refusal)
  tab.visit("/?song=201231201321&ocean=007")
  expect chosen(tab) == "Lullaby in Ocean 7" and not tab.is_visible(refusal)
}

test "a bad number that's typed keeps the choice, and says why" {
  set_time_limit(3m)
  tab = open_page("/?ocean=417")
  for bad in bad_numbers {
    enter_number(tab, bad)
    expect chosen(tab) == "Homeward in Ocean 417" and tab.is_visible(refusal)
  }

  enter_number(tab, " 007 ")
  expect chosen(tab) == "Homeward in Ocean 7" and not tab.is_visible(refusal)
}

test "a number that's typed counts without Enter, if Begin comes next" {
  set_time_limit(3m)
  tab = open_page("/")
  tab.type("Ocean", "52")
  tab.click("Begin")
  expect heading(tab) == "The Sound Channel" and ocean_named(tab) == "Ocean 52"
}

test "the keyboard reaches and works all three controls, and Space there doesn't begin" {
  set_time_limit(3m)
  tab = open_page("/?ocean=417")
  tab.press_in("Classic", "space")
  expect chosen(tab) == "Homeward in Classic"
  for key in ["tab", "5", "2", "space", "tab"] { tab.press(key) }
  expect chosen(tab) == "Homeward in Ocean 52" and tab.is_focused("New ocean")
  tab.press(each("space", "enter"))
  expect chosen(tab) is not "Homeward in Ocean 52" | "Homeward in Classic"
  expect tab.is_focused("New ocean")
}

// The listeners of these two oceans are at different depths, and so are their hoops.
fn has_hoop_of(tab: BrowserTab, ocean: Ocean) -> Bool {
  foot = F64(ocean.route()[0].sea.listener_depth + 160)
  [-4.0, 0.0, 4.0].any(down => color_in_sea(tab, 9200.0, foot + down).g > 150)
}

test "the whale behind the title sings in the chosen ocean, and follows Back" {
  set_time_limit(3m)
  tab = open_page("/")
  tab.resize(1280, 800)
  enter_number(tab, "1")
  wait(200ms)
  expect has_hoop_of(tab, :numbered(1)) and not has_hoop_of(tab, :classic)
  tab.back()
  wait(200ms)
  expect has_hoop_of(tab, :classic) and not has_hoop_of(tab, :numbered(1))
}

test "the controls and the sentence fit a phone held either way" {
  set_time_limit(3m)
  tab = open_page("/?ocean=abc")
  for (width, height) in [(320, 568), (360, 640), (390, 800), (568, 320), (844, 390)] {
    tab.resize(width, height)
    boxes = tab.bounding_boxes(css(".top button, .top label, .refusal, .title h1"))
    expect boxes.size == 6 and not tab.overflows_horizontally(css("html"))
    for i, box in boxes {
      expect box.x >= 0.0 and box.x + box.width <= F64(width) and box.width >= 30.0
      expect box.y >= 0.0 and box.y + box.height <= F64(height) and box.height >= 24.0
      expect not boxes[..i].any(other => other.overlaps(box))
    }
  }
}
