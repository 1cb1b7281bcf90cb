// Where the reason for a refused choice of host is put.
import test_tabs { BrowserTab, css, wait }
import ./helpers { circles, end_days, host_button, open_bega, open_phone, settle, use }

with test_tabs

fn scroll_to(tab: BrowserTab, name: Str, top: F64) {
  tab.scroll_by(css("body"), 0.0, tab.bounding_box(host_button(name)).y - top)
  wait(1s)
}

fn scroll_to_bottom(tab: BrowserTab, name: Str, window_height: F64) {
  scroll_to(tab, name, window_height - tab.bounding_box(host_button(name)).height - 2.0)
}

// The whole reason is in the window, and covers no part of the card that has this name.
fn expect_clear_reason(tab: BrowserTab, name: Str, window_height: F64) {
  reason = tab.bounding_box(css(".refused-choice"))
  card = tab.bounding_box(css(".circle:has([aria-label='{host_button(name)}'])"))
  expect 0.0 <= reason.y and reason.y + reason.height <= window_height
  expect not reason.overlaps(card)
}

fn play_to_day_six(tab: BrowserTab) {
  tab.click("8")
  use(tab, "Gate", ["E8"])
  settle(tab, "Selam", "D4")
  end_days(tab, 1)
  settle(tab, "Yonas", "D7")
  end_days(tab, 1)
  use(tab, "Take back", ["E8"])
  use(tab, "Gate", ["F3"])
  end_days(tab, 2)
  settle(tab, "Lensa", "M3")
  end_days(tab, 1)
  use(tab, "Home", ["B4", "G4"])
}

test "on a phone, the name that a refusal gives can be tapped with no scrolling" {
  set_time_limit(120s)
  tab = open_phone()
  play_to_day_six(tab)
  scroll_to_bottom(tab, "Hana", 740.0)
  before = tab.bounding_box(host_button("Tesfaye"))
  tab.tap(host_button("Hana"))
  wait(1s)
  expect tab.texts(css(".refused-choice"))[0].ends_with("Choose Tesfaye first.")
  expect_clear_reason(tab, "Hana", 740.0)
  expect before.y > 680.0 and tab.bounding_box(host_button("Tesfaye")) == before
  tab.tap(host_button("Tesfaye"))
  expect circles(tab)[0] == "Morning Tesfaye hosts today Then Hana, Tigist and Selam"
  expect tab.count(css(".refused-choice")) == 0
}

test "at 1280 by 800, a refusal at the window's bottom covers neither name" {
  tab = open_bega()
  tab.click("End day")
  scroll_to_bottom(tab, "Tigist", 800.0)
  tab.click(host_button("Tigist"))
  expect tab.bounding_box(host_button("Tigist")).y > 760.0
  expect_clear_reason(tab, "Tigist", 800.0)
}
