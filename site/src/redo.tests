// What Redo says, how long the words stay, and what else it does or leaves alone.
import random
import test_tabs { BrowserTab, css, open_tab, wait }
import ./helpers {
  caption, choose, host_button, open_bega, restart, saved, square, tally, today, use,
}

with test_tabs

const starts_over = "The chapter starts over. Until you reload, Undo will bring back what you had."

fn redo_by_keys(tab: BrowserTab) { tab.press("ctrl+shift+z") }

// Chapter 7 with two homes, which a Redo would clear.
fn open_undone_start_over() -> BrowserTab {
  tab = open_tab("/")
  tab.set_frame_rate(4)
  tab.click("7")
  use(tab, "Home", ["G4", "H4"])
  restart(tab)
  tab.click("Next day")
  tab.click("Undo")
  expect tally(tab) == "2 of 28 households have company"
  tab
}

test "Redo says so when it starts a chapter over again" {
  tab = open_tab("/")
  use(tab, "Home", ["N3"])
  restart(tab)
  for control in ["Undo", "Undo", "Redo"] { tab.click(control) }
  expect caption(tab) == "Choose where Chaltu will live."
  tab.click("Redo")
  expect caption(tab).starts_with("The chapter starts over.")
}

test "Redo says who hosts, and tells choosing back from starting over" {
  tab = open_bega()
  for name in ["Dawit", "Tigist", "Dawit"] { choose(tab, name) }
  restart(tab)
  for _ in 0..3 { tab.click("Undo") }
  for told in ["Tigist will host today", "Dawit will host today", "The chapter starts over."] {
    tab.click("Redo")
    expect caption(tab).starts_with(told)
  }
}

test "Redo says that it starts over after a day has passed, and over the mouse or the keys" {
  tab = open_undone_start_over()
  tab.click("Redo")
  expect tally(tab) == "0 of 28 households have company" and caption(tab) == starts_over
  tab.click("Undo")
  tab.hover(square("J3"))
  redo_by_keys(tab)
  expect caption(tab) == starts_over
  tab.hover(square("K3"))
  expect caption(tab).starts_with("Tigist would drink alone here.")
  expect tab.count(css(".to-be-built")) == 1
  tab.click("Undo")
  tab.press_in(square("J2"), "down")
  redo_by_keys(tab)
  expect caption(tab) == starts_over
}

test "Start over and its Redo stop Watch" {
  tab = open_tab("/")
  tab.set_frame_rate(4)
  use(tab, "Home", ["N3", "L9", "D8"])
  expect tab.is_visible("Stop")
  restart(tab)
  wait(15s)
  expect tab.is_visible("Watch") and tab.is_visible("Day 1")
  tab.click("Undo")
  expect tally(tab) == "8 of 8 households have company"
  tab.click("Watch")
  tab.click("Redo")
  expect tab.is_visible("Watch") and tally(tab) == "3 of 8 households have company"
  wait(15s)
  expect caption(tab) == starts_over
}

test "a choice of host stops Watch, but Undo doesn't, and nor does Redo of a day or a choice" {
  tab = open_bega()
  for control in ["End day", "Undo", "Watch", "Redo"] { tab.click(control) }
  expect caption(tab) == "It's day 2. Yonas arrives." and tab.is_visible("Stop")
  tab.click("Undo")
  expect tab.is_visible("Stop")
  choose(tab, "Dawit")
  expect tab.is_visible("Watch")
  for control in ["Undo", "Watch", "Redo"] { tab.click(control) }
  expect caption(tab) == "Dawit will host today, in place of Tigist." and tab.is_visible("Stop")
}

test "Start over goes back to the Home tool, but its Redo doesn't" {
  tab = open_tab("/")
  chosen_tool = css(".tool[aria-pressed=true] .tool-name")
  tab.click("2")
  use(tab, "Gate", ["F3"])
  restart(tab)
  expect tab.texts(chosen_tool) == ["Home"]
  for control in ["Undo", "Gate", "Redo"] { tab.click(control) }
  expect caption(tab).starts_with("The chapter starts over.") and tab.texts(chosen_tool) == ["Gate"]
}

test "Undo of a win keeps the tick, and Redo brings back the ribbon without starting Watch" {
  tab = open_tab("/")
  use(tab, "Home", ["N3", "L9", "D8"])
  for control in ["Stop", "Undo"] { tab.click(control) }
  expect tally(tab) == "7 of 8 households have company"
  expect tab.count(css(".ribbon")) == 0 and tab.count(css("[aria-selected=true] .won")) == 1
  tab.click("Redo")
  expect tab.count(css(".ribbon")) == 1 and caption(tab) == "Everyone has a home."
  expect tab.is_visible("Watch")
}

test "Redo tells the morning's news, and who hosts, while the mouse rests on the map" {
  tab = open_bega()
  for (control, told) in [
    (Text("End day"), "It's day 2. Yonas arrives."),
    (host_button("Dawit"), "Dawit will host today, in place of Tigist."),
  ] {
    tab.click(control)
    tab.click("Undo")
    tab.hover(square("J3"))
    redo_by_keys(tab)
    expect caption(tab) == told
    tab.click("Undo")
  }
}

test "Redo brings back an ended day and its news while the keys are on the map" {
  tab = open_bega()
  tab.click("Watch")
  tab.press_in(square("D3"), "down")
  for keys in ["n", "ctrl+z"] { tab.press(keys) }
  redo_by_keys(tab)
  expect today(tab) == "Day 2 of 7" and caption(tab) == "It's day 2. Yonas arrives."
}

type Step = build | start_over | pass_day | choose | undo | hover | arrow | watch

// Takes the step if it's on offer. `pick` says which square or name.
fn take_step(tab: BrowserTab, step: Step, pick: Int) {
  plot = square(["N3", "D4", "D8", "L9"][pick])
  guest = host_button(["Tigist", "Dawit", "Bekele", "Hirut"][pick])
  match step {
    :build => tab.click(plot)
    :start_over => if tab.is_enabled("Start over") { restart(tab) }
    :pass_day => tab.press("n")
    :choose => if tab.count(css(".host-choice")) > 0 and tab.is_visible(guest) { tab.click(guest) }
    :undo => tab.press("ctrl+z")
    :hover => tab.hover(plot)
    :arrow => tab.press_in(plot, "up")
    :watch => tab.press("w")
  }
}

// `done` has the words of each step that can be undone, or none for a move on the map. After each
// random step, this winds back, lets something else happen, and redoes.
test "whatever came between, Redo repeats a step's words, and they stay while nothing is done" {
  set_time_limit(120s)
  (tab, elsewhere) = (open_tab("/"), open_tab("/"))
  tab.set_frame_rate(4)
  elsewhere.click("2")
  is_season = each(false, true)
  if is_season { tab.click("8") }
  var draws = random.new(each(1, 2, 3)), done = List<Text?>(), retold = 0
  for i in 0..30 {
    // Chance alone may never come to a Start over.
    step = if i % 10 == 9 { Step.start_over } else { Step.all[draws.below(8)] }
    before = saved(tab)
    take_step(tab, step, draws.below(4))
    if saved(tab) != before {
      match step {
        :build => done.push(none)
        :start_over => done.push(Text(starts_over))
        :pass_day | :choose if is_season => done.push(caption(tab))
        :undo => _ = done.pop()
        else => {}
      }
    }

    [.., some(words)] = done else continue
    tab.press("ctrl+z")
    take_step(tab, [Step.hover, Step.arrow, Step.watch][draws.below(3)], draws.below(4))
    redo_by_keys(tab)
    expect caption(tab) == words
    elsewhere.click("Next day")
    wait(12s)
    expect caption(tab) == words
    retold += 1
  }

  expect retold >= 3
}

test "the words outlast a twitch of the mouse, and the map's moving under it" {
  tab = open_tab("/")
  tab.resize(800, 1000)
  tab.click("7")
  use(tab, "Home", ["G4", "H4"])
  restart(tab)
  tab.click("Undo")
  tab.hover(square("J3"))
  redo_by_keys(tab)
  tab.point_at(square("J3"), 10.0, 10.0)
  expect caption(tab) == starts_over
  tab.resize(700, 1000)

  // Chromium looks at what's under the mouse only when it draws, and a screenshot makes it draw.
  for _ in 0..2 { tab.screenshot("moved") }
  expect tab.attribute(css(".squares :hover"), "aria-label") != "J3, Rough grass"
  expect caption(tab) == starts_over
  tab.hover(square("J3"))
  expect caption(tab).starts_with("Tigist would drink alone here.")
}

test "keys that are held down redo no further than the words" {
  tab = open_tab("/")
  use(tab, "Home", ["N3", "L9"])
  restart(tab)
  use(tab, "Home", ["N3"])
  for _ in 0..4 { tab.click("Undo") }
  for key in ["ctrl", "shift", "z"] { tab.key_down(key) }
  for _ in 0..5 { tab.key_repeat("z") }
  expect caption(tab) == starts_over and tab.is_enabled("Redo")
}

test "the words go once another tab changes the chapter, since Undo can't then keep their promise" {
  tab = open_undone_start_over()
  tab.click("Redo")
  open_tab("/").click("Next day")
  expect caption(tab) == "Choose where Tigist will live." and tab.is_disabled("Undo")
}
