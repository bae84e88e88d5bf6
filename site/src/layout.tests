import test_tabs { css, open_tab }
import ./player { say }

with test_tabs

test "the fullest room fits a phone and a laptop, and holds still as it empties" {
  set_time_limit(120s)
  (width, height) = each((390, 800), (1366, 680), (1920, 1000))
  tab = open_tab("/?night=7")
  tab.resize(width, height)
  expect not tab.overflows_horizontally(css("html"))
  for tile in tab.bounding_boxes(css(".tile, .patch, .actions button")) {
    expect tile.x >= 0.0 and tile.x + tile.width <= F64(width)
    expect tile.y + tile.height <= F64(height)
  }

  before = tab.bounding_box(css(".line"))
  say(tab, "lr mk ro ai un")
  expect tab.is_visible("Fall asleep")
  expect tab.bounding_box(css(".line")) == before
}
