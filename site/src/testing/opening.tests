// Opening the page, and pointing at it.
import test_tabs { BoundingBox, BrowserTab, css, open_blank_tab, wait }

// Phones held either way, and a desktop.
pub const window_sizes: List<(Int, Int)> = [
  (320, 568), (390, 664), (390, 800), (568, 320), (667, 375), (844, 390), (1280, 800),
]

// Every frame is painted in software, so these tests use a small window and few frames.
pub fn open_page(address: Str, is_motion_reduced: Bool = false) -> BrowserTab {
  tab = open_blank_tab()
  if is_motion_reduced { tab.set_reduced_motion(true) }
  tab.resize(500, 640)
  tab.visit(address)
  tab.set_frame_rate(5)
  tab
}

pub fn open_game() -> BrowserTab {
  tab = open_page("/")
  tab.click("Begin")
  tab
}

pub fn start_diving() -> BrowserTab {
  tab = open_game()
  tab.click("Dive")
  tab
}

pub type Pointer = mouse | finger

// Presses whatever is at this point of the window.
pub fn press_at(tab: BrowserTab, pointer: Pointer, point: (F64, F64), held: Duration = 0s) {
  page = css(if tab.count(css("dialog[open]")) > 0 { "dialog" } else { ".game" })
  corner = tab.bounding_box(page)
  (x, y) = (point.0 - corner.x, point.1 - corner.y)
  match pointer {
    :mouse => {
      tab.point_at(page, x, y)
      tab.pointer_down()
      wait(held)
      tab.pointer_up()
    }
    :finger => {
      tab.finger_down(page, x, y)
      wait(held)
      tab.finger_up()
    }
  }
}

pub fn middle(box: BoundingBox) -> (F64, F64) {
  (box.x + box.width / 2.0, box.y + box.height / 2.0)
}
