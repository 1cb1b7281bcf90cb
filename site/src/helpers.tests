import test_tabs { BrowserTab, css, open_blank_tab, open_tab }
import ./rules/helpers { open_plots }

// The transform of something that's drawn on the square with this name, such as "C4".
pub fn on_square(name: Str) -> Text {
  "translate({(Int(name[0]) - 65) * 64 + 32} {(Int(name[1]) - 49) * 64 + 32})"
}

// The squares on which the map draws something of this class, row by row.
pub fn squares_with(tab: BrowserTab, class: Str) -> List<Text> {
  var found = List<Text>()
  for row in 1..=9 {
    for column in "ABCDEFGHIJKLMN".chars {
      name = "{column}{row}"
      if tab.count(css(".map .{class}[transform='{on_square(name)}']")) > 0 { found.push(name) }
    }
  }

  found
}

pub fn square(name: Str) -> Text { css(".squares [aria-label^='{name},']") }

// Picks a tool, and uses it on each of the squares.
pub fn use(tab: BrowserTab, tool: Str, squares: [Str]) {
  tab.click(tool)
  for name in squares { tab.click(square(name)) }
}

pub fn settle(tab: BrowserTab, newcomer: Str, name: Str) {
  use(tab, "Find a home for {newcomer}", [name])
}

// Presses Start over, and says yes.
pub fn restart(tab: BrowserTab) {
  tab.click("Start over")
  tab.click(css("dialog button", text: "Start over"))
}

// Builds homes in another tab while this one is frozen, so that it doesn't hear of the save.
pub fn settle_unheard(tab: BrowserTab, plots: [Str]) {
  other = open_tab("/", browser: "other")
  other.store(:local, "coffee", tab.stored(:local, "coffee"))
  other.reload()
  use(other, "Home", plots)
  tab.store(:local, "coffee", other.stored(:local, "coffee"), is_heard: false)
}

pub fn caption(tab: BrowserTab) -> Text { tab.texts(css(".caption"))[0] }
pub fn tally(tab: BrowserTab) -> Text { tab.texts(css(".tally"))[0] }
pub fn pages(tab: BrowserTab) -> List<Text> { tab.texts(css(".diary li p")) }
pub fn yet_to_host(tab: BrowserTab) -> Text { tab.texts(css(".yet-to-host"))[0] }

// What each circle's card says, apart from its buttons.
pub fn circles(tab: BrowserTab) -> List<Text> {
  tab.texts(css(".circle > :not(.host-choice)")).chunks(3).map(parts => parts.join(" "))
}

pub fn host_button(name: Str) -> Text { "Have {name} host today" }
pub fn choose(tab: BrowserTab, name: Str) { tab.click(host_button(name)) }

pub fn end_days(tab: BrowserTab, count: Int) {
  for _ in 0..count { tab.click("End day") }
}

pub fn win_open_land(tab: BrowserTab) {
  tab.click("7")
  use(tab, "Home", open_plots)
}

pub fn open_bega() -> BrowserTab {
  tab = open_tab("/")
  tab.set_frame_rate(4)
  tab.click("8")
  tab
}

pub fn open_phone() -> BrowserTab {
  tab = open_blank_tab()
  tab.add_touch_screen()
  tab.resize(360, 740)
  tab.visit("/")
  tab.set_frame_rate(4)
  tab
}
