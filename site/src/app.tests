import test_tabs { css, open_tab, wait }

with test_tabs

test "the first sea has a dawn sky, water and a seabed" {
  tab = open_tab("/")
  wait(100ms)
  height = tab.bounding_box(css("canvas")).height
  sky = tab.color_at(css("canvas"), 400.0, height * 0.19)
  water = tab.color_at(css("canvas"), 400.0, height * 0.3)
  rock = tab.color_at(css("canvas"), 400.0, height * 0.99)
  expect sky.r > sky.b and water.b > water.r + 50 and rock.b < 40
}
