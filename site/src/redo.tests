// What Redo says, and how long the words stay.
import test_tabs { BrowserTab, css, open_tab, wait }
import ./helpers { caption, host_button, open_bega, restart, square, tally, use }

with test_tabs

const starts_over = "The chapter starts over. Until you reload, Undo will bring back what you had."

fn redo_by_keys(tab: BrowserTab) { tab.press("ctrl+shift+z") }

// Chapter 7 with two homes, which a Redo would clear.
fn open_undone_start_over() -> BrowserTab {
  tab = open_tab("/")
  tab.set_frame_rate(4)
  tab.click("7")
  use(tab, "Home", ["G4", "H4"])
  restart(tab)
  tab.click("Next day")
  tab.click("Undo")
  expect tally(tab) == "2 of 28 households have company"
  tab
}

test "Redo says that it starts over after a day has passed, and over the mouse or the keys" {
  tab = open_undone_start_over()
  tab.click("Redo")
  expect tally(tab) == "0 of 28 households have company" and caption(tab) == starts_over
  tab.click("Undo")
  tab.hover(square("J3"))
  redo_by_keys(tab)
  expect caption(tab) == starts_over
  tab.hover(square("K3"))
  expect caption(tab).starts_with("Tigist would drink alone here.")
  expect tab.count(css(".to-be-built")) == 1
  tab.click("Undo")
  tab.press_in(square("J2"), "down")
  redo_by_keys(tab)
  expect caption(tab) == starts_over
}

test "Start over and its Redo stop Watch" {
  tab = open_tab("/")
  tab.set_frame_rate(4)
  use(tab, "Home", ["N3", "L9", "D8"])
  expect tab.is_visible("Stop")
  restart(tab)
  wait(15s)
  expect tab.is_visible("Watch") and tab.is_visible("Day 1")
  tab.click("Undo")
  expect tally(tab) == "8 of 8 households have company"
  tab.click("Watch")
  tab.click("Redo")
  expect tab.is_visible("Watch") and tally(tab) == "3 of 8 households have company"
  wait(15s)
  expect caption(tab) == starts_over
}

test "Redo tells the morning's news, and who hosts, while the mouse rests on the map" {
  tab = open_bega()
  for (control, told) in [
    (Text("End day"), "It's day 2. Yonas arrives."),
    (host_button("Dawit"), "Dawit will host today, in place of Tigist."),
  ] {
    tab.click(control)
    tab.click("Undo")
    tab.hover(square("J3"))
    redo_by_keys(tab)
    expect caption(tab) == told
    tab.click("Undo")
  }
}
