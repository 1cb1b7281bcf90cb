// Where the reason for a refused choice of host is put.
import test_tabs { BrowserTab, css, open_tab, wait }
import ./helpers {
  circles, host_button, is_in_window, open_bega, open_phone, phone_size, play_bega_to_day_six,
  refusals, square, usual_size,
}

with test_tabs

fn scroll_to(tab: BrowserTab, name: Str, top: F64) {
  tab.scroll_by(css("body"), 0.0, tab.bounding_box(host_button(name)).y - top)
  wait(1s)
}

fn scroll_to_bottom(tab: BrowserTab, name: Str, window_height: F64) {
  scroll_to(tab, name, window_height - tab.bounding_box(host_button(name)).height - 2.0)
}

// The whole reason is in the window, and covers no part of the card that has this name.
fn expect_clear_reason(tab: BrowserTab, name: Str, size: (Int, Int)) {
  reason = tab.bounding_box(css(".refused-choice"))
  card = tab.bounding_box(css(".circle:has([aria-label='{host_button(name)}'])"))
  expect is_in_window(reason, size) and not reason.overlaps(card)
}

test "on a phone, the name that a refusal gives can be tapped with no scrolling" {
  set_time_limit(120s)
  tab = open_phone()
  play_bega_to_day_six(tab, "G4")
  scroll_to_bottom(tab, "Hana", 740.0)
  before = tab.bounding_box(host_button("Tesfaye"))
  tab.tap(host_button("Hana"))
  wait(1s)
  expect refusals(tab)[0].ends_with("Choose Tesfaye first.")
  expect_clear_reason(tab, "Hana", phone_size)
  expect before.y > 680.0 and tab.bounding_box(host_button("Tesfaye")) == before
  tab.tap(host_button("Tesfaye"))
  expect circles(tab)[0] == "Morning Tesfaye hosts today Then Hana, Tigist and Selam"
  expect tab.count(css(".refused-choice")) == 0
}

test "at 1280 by 800, a refusal at the window's bottom covers neither name" {
  tab = open_bega()
  tab.click("End day")
  scroll_to_bottom(tab, "Tigist", 800.0)
  tab.click(host_button("Tigist"))
  expect tab.bounding_box(host_button("Tigist")).y > 760.0
  expect_clear_reason(tab, "Tigist", usual_size)
}

test "wherever any card is, and as it's scrolled, its refusal is in the window and clear of it" {
  set_time_limit(120s)
  (width, height) = each((360, 740), (740, 360), (1024, 500), (1280, 800))
  tab = if width < 1000 { open_phone() } else { open_tab("/") }
  tab.set_frame_rate(4)
  play_bega_to_day_six(tab, "G4")
  tab.resize(width, height)
  (bottom, barred) = (F64(height), tab.texts(css(".host-choice .barred")))
  expect tab.count(css(".circle:has(.barred)")) == 4
  for name in barred {
    for top in [0.0, bottom / 2.0, bottom - 150.0, bottom - 100.0, bottom - 46.0] {
      scroll_to(tab, name, top)
      if top > 0.0 { expect_clear_reason(tab, name, (width, height)) }

      // Choosing a tool puts the last refusal away.
      tab.press("h")
      tab.click(host_button(name))
      wait(1s)
      expect_clear_reason(tab, name, (width, height))
    }
  }
}

test "a refusal leaves the window with the cards, and hides no name that the keys go back to" {
  tab = open_bega()
  tab.click("End day")
  scroll_to_bottom(tab, "Bekele", 800.0)
  tab.press_in(host_button("Bekele"), "enter")
  tab.press("shift+tab")
  wait(1s)
  expect tab.is_focused(host_button("Tigist"))
  for name in ["Bekele", "Tigist"] { expect_clear_reason(tab, name, usual_size) }
  scroll_to(tab, "Tigist", 2000.0)
  expect tab.bounding_box(css(".refused-choice")).y > 800.0
}

test "a refusal can be read wherever the card is in the window, and keeps the tapped square" {
  set_time_limit(120s)
  tab = open_phone()
  tab.tap("8")
  tab.tap("End day")
  tab.tap(square("D4"))
  wait(1s)
  width = each(360, 1280)
  tab.resize(width, 740)
  name = each("Tigist", "Kebede")
  tab.focus(host_button(name))
  tab.scroll_by(host_button(name), 0.0, tab.bounding_box(host_button(name)).y - each(5.0, 690.0))
  wait(1s)
  before = tab.bounding_boxes(css(".circle"))
  tab.tap(host_button(name))
  reason = tab.bounding_box(css(".refused-choice"))
  expect refusals(tab)[0].starts_with("{name} can't host again")
  expect is_in_window(reason, (width, 740))
  expect tab.bounding_boxes(css(".circle")) == before and tab.is_visible("Build here")
}
