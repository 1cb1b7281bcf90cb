import test_tabs { BrowserTab, css, open_blank_tab, wait }
import ./helpers { square, tally }

with test_tabs

fn open_phone() -> BrowserTab {
  tab = open_blank_tab()
  tab.add_touch_screen()
  tab.resize(360, 740)
  tab.visit("/")
  tab.set_frame_rate(4)
  tab
}

fn double_tap(tab: BrowserTab, name: Str) {
  tab.tap(square(name))
  wait(150ms)
  tab.tap(square(name))
  wait(1s)
}

fn is_zoomed(tab: BrowserTab) -> Bool {
  tab.bounding_box(css(".map")).width > tab.bounding_box(css(".frame")).width + 1.0
}

test "a double tap zooms, and builds nothing" {
  tab = open_phone()
  double_tap(tab, "N3")
  expect is_zoomed(tab) and tab.attribute(square("N3"), "aria-label") == "N3, Empty plot"
  expect tally(tab) == "3 of 8 households have company" and tab.is_disabled("Undo")
}
