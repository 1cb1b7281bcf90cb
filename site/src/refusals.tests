// Where the reason for a refused choice of host is put.
import test_tabs { BrowserTab, css, open_tab, wait }
import ./helpers { circles, end_days, host_button, open_bega, open_phone, settle, use }

with test_tabs

fn scroll_to(tab: BrowserTab, name: Str, top: F64) {
  tab.scroll_by(css("body"), 0.0, tab.bounding_box(host_button(name)).y - top)
  wait(1s)
}

fn scroll_to_bottom(tab: BrowserTab, name: Str, window_height: F64) {
  scroll_to(tab, name, window_height - tab.bounding_box(host_button(name)).height - 2.0)
}

// The whole reason is in the window, and covers no part of the card that has this name.
fn expect_clear_reason(tab: BrowserTab, name: Str, window_height: F64) {
  reason = tab.bounding_box(css(".refused-choice"))
  card = tab.bounding_box(css(".circle:has([aria-label='{host_button(name)}'])"))
  expect 0.0 <= reason.y and reason.y + reason.height <= window_height
  expect not reason.overlaps(card)
}

fn play_to_day_six(tab: BrowserTab) {
  tab.click("8")
  use(tab, "Gate", ["E8"])
  settle(tab, "Selam", "D4")
  end_days(tab, 1)
  settle(tab, "Yonas", "D7")
  end_days(tab, 1)
  use(tab, "Take back", ["E8"])
  use(tab, "Gate", ["F3"])
  end_days(tab, 2)
  settle(tab, "Lensa", "M3")
  end_days(tab, 1)
  use(tab, "Home", ["B4", "G4"])
}

test "on a phone, the name that a refusal gives can be tapped with no scrolling" {
  set_time_limit(120s)
  tab = open_phone()
  play_to_day_six(tab)
  scroll_to_bottom(tab, "Hana", 740.0)
  before = tab.bounding_box(host_button("Tesfaye"))
  tab.tap(host_button("Hana"))
  wait(1s)
  expect tab.texts(css(".refused-choice"))[0].ends_with("Choose Tesfaye first.")
  expect_clear_reason(tab, "Hana", 740.0)
  expect before.y > 680.0 and tab.bounding_box(host_button("Tesfaye")) == before
  tab.tap(host_button("Tesfaye"))
  expect circles(tab)[0] == "Morning Tesfaye hosts today Then Hana, Tigist and Selam"
  expect tab.count(css(".refused-choice")) == 0
}

test "at 1280 by 800, a refusal at the window's bottom covers neither name" {
  tab = open_bega()
  tab.click("End day")
  scroll_to_bottom(tab, "Tigist", 800.0)
  tab.click(host_button("Tigist"))
  expect tab.bounding_box(host_button("Tigist")).y > 760.0
  expect_clear_reason(tab, "Tigist", 800.0)
}

test "wherever any card is, and as it's scrolled, its refusal is in the window and clear of it" {
  set_time_limit(120s)
  (width, height) = each((360, 740), (740, 360), (1024, 500), (1280, 800))
  tab = if width < 1000 { open_phone() } else { open_tab("/") }
  tab.set_frame_rate(4)
  play_to_day_six(tab)
  tab.resize(width, height)
  (bottom, barred) = (F64(height), tab.texts(css(".host-choice .barred")))
  expect tab.count(css(".circle:has(.barred)")) == 4
  for name in barred {
    for top in [0.0, bottom / 2.0, bottom - 150.0, bottom - 100.0, bottom - 46.0] {
      scroll_to(tab, name, top)
      if top > 0.0 { expect_clear_reason(tab, name, bottom) }

      // Choosing a tool puts the last refusal away.
      tab.press("h")
      tab.click(host_button(name))
      wait(1s)
      expect_clear_reason(tab, name, bottom)
    }
  }
}

test "a refusal leaves the window with the cards, and hides no name that the keys go back to" {
  tab = open_bega()
  tab.click("End day")
  scroll_to_bottom(tab, "Bekele", 800.0)
  tab.press_in(host_button("Bekele"), "enter")
  tab.press("shift+tab")
  wait(1s)
  expect tab.is_focused(host_button("Tigist"))
  for name in ["Bekele", "Tigist"] { expect_clear_reason(tab, name, 800.0) }
  scroll_to(tab, "Tigist", 2000.0)
  expect tab.bounding_box(css(".refused-choice")).y > 800.0
}
