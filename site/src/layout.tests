// How the page fits windows of each size: narrow, wide, and wide but not tall.
import test_tabs { BrowserTab, css, open_blank_tab, open_tab, wait }
import ./helpers {
  caption, end_days, is_in_window, on_square, open_phone, square, use, win_open_land,
}

with test_tabs

test "the page fits a phone, where a tap and the button build" {
  tab = open_phone()
  tab.tap(square("N3"))
  expect not tab.overflows_horizontally(css("html"))
  tab.tap("Build here")
  expect caption(tab) == "Selam will join Tigist for coffee in the morning."
  for chapter in ["1", "6", "7"] {
    tab.click(chapter)
    expect not tab.overflows_horizontally(css("html"))
  }
}

test "the page fits the window, and the winner's ribbon keeps off the map and the buttons, at any width" {
  set_time_limit(120s)
  tab = open_tab("/")
  tab.set_frame_rate(4)
  use(tab, "Home", ["N3", "L9", "D8"])

  // These are the narrowest phone, and the tightest fits around each change of layout.
  tab.resize(each(320, 352, 353, 513, 591, 592, 640, 641, 713, 761, 809, 960, 961, 1024, 1920), 600)
  wait(1s)

  // A home can stand on any square, and its smoke rises into the sky, so no part of the map will
  // do.
  ribbon = tab.bounding_box(css(".ribbon"))
  for box in tab.bounding_boxes(css(".frame, .caption, button:not(.ribbon *)")) {
    expect not ribbon.overlaps(box)
  }

  expect not tab.overflows_horizontally(css(".ribbon"))
  for chapter in [1, 2, 6, 7, 9, 10] {
    tab.click(css("[role=tab]:nth-child({chapter})"))
    expect not tab.overflows_horizontally(css("html, .toolbar"))
  }
}

test "the ribbon covers no smoke in the top row, no home and no button" {
  set_time_limit(120s)
  tab = open_tab("/")
  tab.set_frame_rate(4)
  win_open_land(tab)
  tab.click("Stop")
  wait(1s)
  expect tab.count(css(".circle strong", text: "Almaz hosts today")) == 1
  for width in [360, 961, 1280] {
    tab.resize(width, 740)
    ribbon = tab.bounding_box(css(".ribbon"))
    expect not ribbon.overlaps(tab.bounding_box(css(".hosting[transform='{on_square("H1")}']")))
    for box in tab.bounding_boxes(css(".map :is(.smoke, .house), button:not(.ribbon *)")) {
      expect not ribbon.overlaps(box)
    }
  }
}

test "the map fills its frame" {
  tab = open_tab("/")
  tab.resize(each(360, 1280), 740)
  expect (tab.bounding_box(css(".map")).width - tab.bounding_box(css(".frame")).width).abs() < 1.0
}

fn scroll_down(tab: BrowserTab, pixels: F64) {
  tab.scroll_by(css(".tools"), 0.0, pixels)
  wait(1s)
}

// The tools, the whole map, the caption and the days' buttons are in the window, and apart.
fn expect_board_in_view(tab: BrowserTab, width: Int, height: Int) {
  parts = tab.bounding_boxes(css(".toolbar button, .map, .caption, .caption-row button, .days > *"))
  for part in parts {
    expect is_in_window(part, (width, height))
    expect parts.count(other => other.overlaps(part)) == 1
  }

  expect not tab.overflows_horizontally(css("html, .toolbar, .caption, .days, .days button"))
}

test "the board stays in view as a short window scrolls, and a refusal can be read" {
  tab = open_tab("/")
  tab.click("8")
  tab.resize(1093, 500)
  for _ in 0..2 {
    scroll_down(tab, 200.0)
    expect_board_in_view(tab, 1093, 500)
  }

  use(tab, "Gate", ["E8"])
  use(tab, "Take back", ["E8"])
  expect caption(tab) == "That would leave Almaz and Tolosa too far apart, and split their circle."
  expect_board_in_view(tab, 1093, 500)
  tab.click("10")
  tab.resize(1024, 500)
  scroll_down(tab, 200.0)
  expect_board_in_view(tab, 1024, 500)
}

// The least size, each side of the height at which the layout changes, and some common windows.
const sizes = [
  (1024, 500), (1024, 600), (1024, 688), (1024, 689), (1024, 768), (1150, 500), (1280, 551),
  (1280, 689), (1280, 720), (1366, 650), (1280, 800), (1920, 500), (1920, 1080),
]

test "from 1024 by 500 up, the board is in view from the heading to the page's end" {
  set_time_limit(120s)
  tab = open_blank_tab()
  is_touch = each(false, true)
  if is_touch { tab.add_touch_screen() }
  tab.visit("/")
  tab.set_frame_rate(4)

  // These have the shortest panels, the longest news, and the most tools.
  chapter = each("1", "8", "10")
  tab.click(chapter)
  if chapter == "8" {
    use(tab, "Gate", ["F3"])
    end_days(tab, 3)
    expect caption(tab).size > 150
  } else if is_touch {
    if chapter == "10" { tab.tap("Tree") }
    tab.tap(square(if chapter == "1" { "N3" } else { "F8" }))
    expect tab.is_visible("Build here")
  }

  for (width, height) in sizes {
    tab.resize(width, height)
    scroll_down(tab, -5000.0)
    for pixels in [tab.bounding_box(css(".masthead")).height.ceil(), 300.0, 5000.0] {
      scroll_down(tab, pixels)
      expect_board_in_view(tab, width, height)
    }
  }
}

test "the map keeps its size at 1280 by 800" {
  expect open_tab("/").bounding_box(css(".map")).width.round() == 782.0
}
