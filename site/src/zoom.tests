// The zoomed map, by the mouse and the keys. Touch is in taps.tests.
import test_tabs { BrowserTab, css, open_tab, wait }
import ./helpers { caption, square, tally }

with test_tabs

test "dragging the zoomed map builds nothing, and a click on it still does" {
  tab = open_tab("/")
  tab.click("7")
  tab.click("Zoom in")
  tab.drag(square("G4"), square("H5"))
  expect tab.texts(css(".tool .count")) == ["28"]
  tab.click(square("H4"))
  expect tab.attribute(square("H4"), "aria-label") == "H4, Tigist's home"
}

// Whether the whole of the square that has the focus is inside the map's frame, to within a pixel.
fn shows_focus(tab: BrowserTab) -> Bool {
  wait(500ms)
  (frame, focus) = (tab.bounding_box(css(".frame")), tab.bounding_box(css(".squares :focus")))
  frame.x - 1.0 <= focus.x
    and focus.x + focus.width <= frame.x + frame.width + 1.0
    and frame.y - 1.0 <= focus.y
    and focus.y + focus.height <= frame.y + frame.height + 1.0
}

test "the zoomed map follows the arrow keys" {
  tab = open_tab("/")
  tab.set_frame_rate(4)
  tab.click("Zoom in")
  tab.focus(square("J5"))
  for _ in 0..4 { tab.press("right") }
  expect tab.is_focused(square("N5")) and shows_focus(tab)
}

test "at any zoom, the square that the keys are on can be seen, however they got there" {
  set_time_limit(120s)
  tab = open_tab("/")
  tab.set_frame_rate(4)
  tab.click("7")
  for _ in 0..each(0, 1, 2) { tab.click("Zoom in") }
  tab.press_in("Map", "tab")
  expect tab.is_focused(square("A1")) and shows_focus(tab)
  for (key, count) in [("right", 13), ("down", 8), ("left", 13), ("up", 8)] {
    for _ in 0..count {
      tab.press(key)
      expect shows_focus(tab)
    }
  }

  // A click can leave the focus on a square that's then moved out of sight.
  tab.focus(square("M9"))
  tab.press("enter")
  expect shows_focus(tab)
}

test "a resting mouse doesn't take the preview from the keys as the map moves under it" {
  tab = open_tab("/")
  tab.click("Zoom in")
  tab.hover(square("H4"))
  tab.press_in(square("M2"), "left")

  // Chromium looks at what's under the mouse only when it draws, and a screenshot makes it draw.
  for _ in 0..2 { tab.screenshot("panned") }
  expect tab.attribute(css(".squares :hover"), "aria-label") != "H4, Rough grass"
  expect caption(tab).starts_with("Tigist: ")
  tab.hover(square("K4"))
  expect caption(tab) == "Cobbled lane: 2 minutes to cross."
}

test "the zoom buttons keep off the squares, and a double click doesn't zoom" {
  tab = open_tab("/")
  tab.resize(each(360, 1280), 740)
  (button, before) = (tab.bounding_box("Zoom in"), tab.bounding_box(square("N1")))
  expect button.y + button.height <= before.y
  tab.double_click(square("N3"))
  expect tally(tab) == "5 of 8 households have company"
  expect tab.bounding_box(square("N1")).width == before.width
}
