import test_tabs { BoundingBox, BrowserTab, css, open_blank_tab, open_tab }
import ./rules/helpers { open_plots }

// The width and height of a phone's window, and of the one that a tab opens with.
pub const phone_size = (360, 740)
pub const usual_size = (1280, 800)

const save_key = "coffee"

// The transform of something that's drawn on the square with this name, such as "C4".
pub fn on_square(name: Str) -> Text {
  "translate({(Int(name[0]) - 65) * 64 + 32} {(Int(name[1]) - 49) * 64 + 32})"
}

// The squares on which the map draws something of this class, row by row.
pub fn squares_with(tab: BrowserTab, class: Str) -> List<Text> {
  var found = List<Text>()
  for row in 1..=9 {
    for column in "ABCDEFGHIJKLMN".chars {
      name = "{column}{row}"
      if tab.count(css(".map .{class}[transform='{on_square(name)}']")) > 0 { found.push(name) }
    }
  }

  found
}

pub fn is_in_window(box: BoundingBox, size: (Int, Int)) -> Bool {
  0.0 <= box.x
    and box.x + box.width <= F64(size.0)
    and 0.0 <= box.y
    and box.y + box.height <= F64(size.1)
}

pub fn square(name: Str) -> Text { css(".squares [aria-label^='{name},']") }

// Picks a tool, and uses it on each of the squares.
pub fn use(tab: BrowserTab, tool: Str, squares: [Str]) {
  tab.click(tool)
  for name in squares { tab.click(square(name)) }
}

pub fn settle(tab: BrowserTab, newcomer: Str, name: Str) {
  use(tab, "Find a home for {newcomer}", [name])
}

// Presses Start over, and says yes.
pub fn restart(tab: BrowserTab) {
  tab.click("Start over")
  tab.click(css("dialog button", text: "Start over"))
}

pub fn saved(tab: BrowserTab) -> Text? { tab.stored(:local, save_key) }

// The copy that the page keeps of a damaged save.
pub fn set_aside(tab: BrowserTab) -> Text? { tab.stored(:local, "{save_key}.unread") }

// The page takes this for another tab's save, if it hears of it.
pub fn replace_save(tab: BrowserTab, text: Str?, is_heard: Bool = true) {
  tab.store(:local, save_key, text, is_heard: is_heard)
}

// Replaces a part of the save's text, and returns the whole.
pub fn damage_save(tab: BrowserTab, from: Str, to: Str, is_heard: Bool = true) -> Text {
  damaged = (saved(tab) else panic("nothing was saved")).replace(from, to)
  replace_save(tab, damaged, is_heard: is_heard)
  damaged
}

// Builds homes in another tab while this one is frozen, so that it doesn't hear of the save.
pub fn settle_unheard(tab: BrowserTab, plots: [Str]) {
  other = open_tab("/", browser: "other")
  replace_save(other, saved(tab))
  other.reload()
  use(other, "Home", plots)
  replace_save(tab, saved(other), is_heard: false)
}

pub fn caption(tab: BrowserTab) -> Text { tab.texts(css(".caption"))[0] }
pub fn tally(tab: BrowserTab) -> Text { tab.texts(css(".tally"))[0] }
pub fn today(tab: BrowserTab) -> Text { tab.texts(css(".today > *")).join(", ") }
pub fn pages(tab: BrowserTab) -> List<Text> { tab.texts(css(".diary li p")) }
pub fn yet_to_host(tab: BrowserTab) -> Text { tab.texts(css(".yet-to-host"))[0] }

// What each circle's card says, apart from its buttons.
pub fn circles(tab: BrowserTab) -> List<Text> {
  tab.texts(css(".circle > :not(.host-choice)")).chunks(3).map(parts => parts.join(" "))
}

pub fn hosts(tab: BrowserTab) -> List<Text> { tab.texts(css(".circle [aria-pressed=true]")) }
pub fn refusals(tab: BrowserTab) -> List<Text> { tab.texts(css(".refused-choice")) }
pub fn host_button(name: Str) -> Text { "Have {name} host today" }
pub fn choose(tab: BrowserTab, name: Str) { tab.click(host_button(name)) }

pub fn end_days(tab: BrowserTab, count: Int) {
  for _ in 0..count { tab.click("End day") }
}

pub fn win_open_land(tab: BrowserTab) {
  tab.click("7")
  use(tab, "Home", open_plots)
}

pub fn open_bega() -> BrowserTab {
  tab = open_tab("/")
  tab.set_frame_rate(4)
  tab.click("8")
  tab
}

pub fn open_phone() -> BrowserTab {
  tab = open_blank_tab()
  tab.add_touch_screen()
  tab.resize(phone_size.0, phone_size.1)
  tab.visit("/")
  tab.set_frame_rate(4)
  tab
}

// Makes the moves that get one of Bega's first five days through without a lonely cup.
pub fn make_bega_moves(tab: BrowserTab, day: Int) {
  match day {
    1 => {
      use(tab, "Gate", ["E8"])
      settle(tab, "Selam", "D4")
    }
    2 => settle(tab, "Yonas", "D7")
    3 => {
      use(tab, "Take back", ["E8"])
      use(tab, "Gate", ["F3"])
    }
    5 => settle(tab, "Lensa", "M3")
    else => {}
  }
}

// Plays those five days, and then houses Hana at B4, and Tesfaye on `last_plot`. At G4 he's in her
// circle, behind her in the turns, and at H4 he's in another.
pub fn play_bega_to_day_six(tab: BrowserTab, last_plot: Str) {
  tab.click("8")
  for day in 1..=5 {
    make_bega_moves(tab, day)
    tab.click("End day")
  }

  use(tab, "Home", ["B4", last_plot])
}
