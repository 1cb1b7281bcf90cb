import test_tabs { BrowserTab, css, open_tab, wait }
import ./helpers {
  caption, end_days, on_square, open_bega, saved, settle, square, squares_with, today, use,
  win_open_land,
}

with test_tabs

fn watched_tab() -> BrowserTab {
  tab = open_tab("/")
  tab.set_frame_rate(10)
  tab.click("Watch")
  tab
}

test "guests walk over at their hour and no other, and then the day turns" {
  tab = watched_tab()
  wait(1s)
  expect today(tab) == "Day 1, Morning" and tab.count(css(".guest")) == 0
  wait(3s)
  expect today(tab) == "Day 1, Afternoon" and tab.count(css(".guest.walking")) == 2
  wait(2s)
  expect squares_with(tab, "gathering") == ["C3"]
  expect tab.count(css(".guest[transform='translate(136.0 178.0)']:not(.walking)")) == 1
  wait(2s)
  expect today(tab) == "Day 1, Afternoon" and tab.count(css(".guest.walking")) == 2
  wait(2s)
  expect today(tab) == "Day 1, Evening" and tab.count(css(".guest")) == 0
  wait(1500ms)
  expect today(tab) == "Day 2, Morning" and squares_with(tab, "hosting") == ["F3"]
}

test "the days stop with Stop, or on leaving the chapter" {
  tab = watched_tab()
  wait(4s)
  tab.click(each("Stop", "2"))
  wait(30s)
  expect today(tab) == "Day 1" and tab.count(css(".guest")) == 0
}

test "Watch replays the day from the morning after a Stop, and the turn doesn't move" {
  tab = watched_tab()
  wait(6s)
  expect today(tab) == "Day 1, Afternoon" and squares_with(tab, "gathering") == ["C3"]
  tab.click("Stop")
  tab.click("Watch")
  expect today(tab) == "Day 1, Morning"
  wait(6s)
  expect today(tab) == "Day 1, Afternoon" and squares_with(tab, "gathering") == ["C3"]
}

test "someone can join, and be undone, in the middle of a gathering" {
  tab = watched_tab()
  wait(4s)
  settle(tab, "Genet", "D8")
  expect tab.count(css(".guest")) == 3
  tab.click("Undo")
  expect tab.count(css(".guest")) == 2
}

test "a host who poured in the morning doesn't again when a newcomer moves the hour to the evening" {
  tab = open_tab("/")
  tab.set_frame_rate(10)
  tab.click("7")
  settle(tab, "Hana", "C3")
  settle(tab, "Tesfaye", "D3")
  tab.click("Watch")
  wait(3s)
  expect today(tab) == "Day 1, Morning" and squares_with(tab, "gathering") == ["C3"]
  wait(4s)
  settle(tab, "Kebede", "D4")
  wait(3s)
  expect today(tab) == "Day 1, Evening" and squares_with(tab, "gathering") == []
  wait(8s)
  expect today(tab) == "Day 2, Evening" and squares_with(tab, "gathering") == ["D3"]
}

// This goes only by the gatherings that are drawn, and not by the turns that the circle keeps.
test "everyone is seen to host once before anyone is twice, whenever a newcomer joins" {
  set_time_limit(120s)
  tab = open_tab("/")
  tab.set_frame_rate(4)
  tab.click("7")
  settle(tab, "Ayelech", "C3")
  settle(tab, "Rahel", "D3")
  tab.click("Watch")
  (newcomer, arrival) = (each("Tigist", "Almaz", "Kebede"), each(1, 5, 7, 9))
  var seen = List<(Text, Text)>()
  for second in 0..45 {
    if second == arrival { settle(tab, newcomer, "D4") }
    wait(1s)
    for home in ["C3", "D3", "D4"] {
      if tab.count(css(".gathering[transform='{on_square(home)}']")) == 0 { continue }
      if not seen.has((today(tab), home)) { seen.push((today(tab), home)) }
    }
  }

  expect seen[..4].map(((_, home)) => home) == ["C3", "D3", "D4", "C3"]
}

test "a day passes even if there are no circles" {
  tab = open_tab("/")
  tab.click("7")
  tab.click("Next day")
  expect caption(tab) == "It's day 2, and nobody has a guest."
}

test "a day with many hosts counts them, and doesn't name them" {
  set_time_limit(120s)
  tab = open_tab("/")
  win_open_land(tab)
  for control in ["Stop", "Next day"] { tab.click(control) }
  expect caption(tab) == "It's day 2, and smoke rises from 9 homes."
}

test "in a season, Watch plays to the evening's end and stops, and saves nothing" {
  tab = open_bega()
  before = saved(tab)
  tab.click("Watch")
  wait(18s)
  expect today(tab) == "Day 1 of 7, Evening" and squares_with(tab, "gathering") == ["G2"]
  wait(4s)
  expect today(tab) == "Day 1 of 7" and tab.is_visible("Watch")
  expect saved(tab) == before
}

test "End day stops Watch, tells the news over any preview, and is a step for Undo" {
  tab = open_bega()
  expect not tab.is_visible("Next day") and tab.is_visible("End day")
  tab.click("Watch")
  tab.press_in(square("D3"), "down")
  tab.press("n")
  expect today(tab) == "Day 2 of 7" and caption(tab) == "It's day 2. Yonas arrives."
  tab.press("ctrl+z")
  expect today(tab) == "Day 1 of 7" and tab.is_disabled("Undo")
}

test "outside a season, a key that's held down passes a day each time, and none is a step for Undo" {
  tab = open_tab("/")
  tab.key_down("n")
  for _ in 0..2 { tab.key_repeat("n") }
  tab.key_up("n")
  expect caption(tab) == "It's day 4, and the turn to host has come to Almaz."
  expect tab.is_disabled("Undo")
}

test "in a season, a key that's held down ends only one day" {
  tab = open_bega()
  tab.key_down("n")
  tab.key_repeat("n")
  tab.key_up("n")
  expect today(tab) == "Day 2 of 7"
}

test "each morning, the page says what happened" {
  tab = open_bega()
  use(tab, "Gate", ["F3"])
  for told in [
    "It's day 2. Yonas arrives.",
    "It's day 3. Tolosa moves away.",
    "It's day 4. Dawit is now free only in the evening, and leaves their circle. "
      + "Dawit will join Chaltu and Kebede for coffee in the evening. That leaves Tigist alone.",
    "It's day 5. Bekele moves away. Lensa arrives. That leaves Hirut alone.",
    "It's day 6. Hana arrives. Tesfaye arrives.",
    "It's day 7. Hirut is now free only in the evening.",
    "The last day is in the diary, and the season is over.",
  ] {
    tab.click("End day")
    expect caption(tab) == told
  }
}

test "a morning that has no news names the hosts" {
  tab = open_tab("/")
  tab.click("10")
  end_days(tab, 7)
  expect caption(tab) == "It's day 8, and the turn to host has come to Genet and Kebede."
}

test "once a season is over, every tool and End day say so, and a home still tells of its people" {
  tab = open_bega()
  end_days(tab, 7)
  closed = saved(tab)
  refusal: List<Text> = ["The season is over. Undo or start over to play on."]
  tab.click("End day")
  expect tab.texts(css(".caption.refusal")) == refusal
  for (tool, name) in [("Home", "D4"), ("Gate", "F3"), ("Take back", "D2")] {
    tab.click(tool)
    tab.hover(square(name))
    expect tab.texts(css(".caption.refusal")) == refusal
    tab.click(square(name))
    expect tab.texts(css(".caption.refusal")) == refusal
  }

  tab.click("Home")
  tab.hover(square("D2"))
  expect caption(tab).starts_with("Dawit: Now drives a school bus")
  expect saved(tab) == closed
}

test "no name is hidden by a gathering, or by a guest on the way to one" {
  tab = open_tab("/")
  tab.set_frame_rate(4)
  tab.click("7")
  use(tab, "Home", ["G4", "G5", "G3"])
  tab.click("Watch")
  wait(1s)

  // Whatever comes later in the picture is drawn on top.
  expect tab.count(css(".map > .gathering ~ g > .name-tag")) == 3
  expect tab.count(css(".guest")) == 2 and tab.count(css(".map > :has(.name-tag) ~ .guest")) == 0
}
