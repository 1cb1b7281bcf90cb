// The board in a window that's wide, but not tall.
import test_tabs { BrowserTab, css, open_tab, wait }
import ./helpers { caption, use }

with test_tabs

fn scroll_down(tab: BrowserTab, pixels: F64) {
  tab.scroll_by(css(".story h2"), 0.0, pixels)
  wait(1s)
}

// The tools, the whole map, the caption and the days' buttons are in the window, and apart.
fn expect_board_in_view(tab: BrowserTab, width: Int, height: Int) {
  parts = tab.bounding_boxes(css(".toolbar button, .map, .caption, .caption-row button, .days > *"))
  for part in parts {
    expect 0.0 <= part.y and part.y + part.height <= F64(height)
    expect 0.0 <= part.x and part.x + part.width <= F64(width)
    expect parts.count(other => other.overlaps(part)) == 1
  }

  expect not tab.overflows_horizontally(css("html, .toolbar, .caption, .days, .days button"))
}

test "the board stays in view as a short window scrolls, and a refusal can be read" {
  tab = open_tab("/")
  tab.click("8")
  tab.resize(1093, 500)
  for _ in 0..2 {
    scroll_down(tab, 200.0)
    expect_board_in_view(tab, 1093, 500)
  }

  use(tab, "Gate", ["E8"])
  use(tab, "Take back", ["E8"])
  expect caption(tab) == "That would leave Almaz and Tolosa too far apart, and split their circle."
  expect_board_in_view(tab, 1093, 500)
  tab.click("10")
  tab.resize(1024, 500)
  scroll_down(tab, 200.0)
  expect_board_in_view(tab, 1024, 500)
}

test "the map keeps its size at 1280 by 800" {
  expect open_tab("/").bounding_box(css(".map")).width.round() == 782.0
}
