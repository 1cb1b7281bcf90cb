import test_tabs { BrowserTab, css, open_tab, wait }
import ./helpers {
  caption, circles, end_days, make_bega_moves, open_bega, pages, play_bega_to_day_six, restart,
  settle, settle_unheard, square, tally, use, yet_to_host,
}

with test_tabs

// The lonely cups so far, and those that today would add.
fn cups(tab: BrowserTab) -> List<Text> { tab.texts(css(".standings dd")) }
fn alone(tab: BrowserTab) -> List<Text> { tab.texts(css(".lonely strong")) }
fn waiting(tab: BrowserTab) -> List<Text> { tab.texts(css(".newcomers strong")) }

test "Bega opens on day 1 of 7 with its whole calendar, and chapter 7 has none of that" {
  tab = open_bega()
  expect tab.is_visible("Day 1 of 7") and tally(tab) == "6 of 9 households have company"
  expect alone(tab) == ["Almaz", "Tolosa"] and waiting(tab) == ["Selam"]
  expect cups(tab) == ["0", "3"] and pages(tab) == []
  expect tab.texts(css(".calendar li")) == [
    "Day 1 Selam arrives.",
    "Day 2 Yonas arrives.",
    "Day 3 Tolosa moves away.",
    "Day 4 Dawit is now free only in the evening.",
    "Day 5 Bekele moves away. Lensa arrives.",
    "Day 6 Hana arrives. Tesfaye arrives.",
    "Day 7 Hirut is now free only in the evening.",
  ]
  expect tab.attribute(css(".calendar li:nth-child(2) .hours"), "aria-label")
    == "Free at noon and in the afternoon"
  tab.click("7")
  expect tab.count(css(".standings, .calendar, .diary")) == 0
}

test "an ended day goes into the diary, comes out with Undo, and is kept through a reload" {
  tab = open_bega()
  tab.click("End day")
  expect pages(tab) == [
    "Tigist, Bekele and Kebede hosted. "
      + "3 lonely cups: Almaz (alone), Tolosa (alone) and Selam (waiting).",
  ]
  expect waiting(tab) == ["Selam", "Yonas"]
  tab.click("Undo")
  expect tab.is_visible("Day 1 of 7") and cups(tab) == ["0", "3"]
  expect waiting(tab) == ["Selam"] and pages(tab) == []
  tab.click("Redo")
  tab.reload()
  expect tab.is_visible("Day 2 of 7") and cups(tab) == ["3", "4"]
  expect tab.texts(css(".calendar [aria-current=true] strong")) == ["Day 2"]
}

test "Bega's first five days can pass without a lonely cup, as people come, change and go" {
  set_time_limit(120s)
  tab = open_bega()
  make_bega_moves(tab, 1)
  expect tally(tab) == "9 of 9 households have company" and tab.count(css(".ribbon, .won")) == 0
  use(tab, "Take back", ["E8"])
  expect caption(tab) == "That would leave Almaz and Tolosa too far apart, and split their circle."
  tab.click("End day")
  make_bega_moves(tab, 2)
  tab.click("End day")
  expect tab.attribute(square("G8"), "aria-label") == "G8, Empty plot"
  expect circles(tab)[2] == "Afternoon Yonas hosts today Then Almaz"
  make_bega_moves(tab, 3)
  tab.click("End day")
  expect circles(tab)[0] == "Morning Tigist hosts today Then Selam"
  expect circles(tab)[3] == "Evening Chaltu hosts today Then Dawit and Kebede"
  tab.click("End day")
  expect alone(tab) == ["Hirut"]
  make_bega_moves(tab, 5)
  expect circles(tab)[1] == "Noon Hirut hosts today Then Lensa"
  tab.click("End day")
  expect cups(tab) == ["0", "2"]
}

test "a season with no lonely cup, in which everyone hosted, is won and has no eighth day" {
  set_time_limit(120s)
  tab = open_bega()
  play_bega_to_day_six(tab, "H4")
  tab.click("End day")
  expect circles(tab)[3] == "Evening Hirut hosts today Then Lensa"
  expect tab.count(css(".ribbon, .won")) == 0
  tab.click("End day")
  expect tab.count(css(".ribbon, [aria-selected=true] .won")) == 2 and tab.is_visible("Stop")
  expect pages(tab)[6..] == ["Hana, Yonas, Tesfaye and Hirut hosted."]
  expect yet_to_host(tab) == "The diary shows everyone hosting."
  wait(25s)
  tab.click("Watch")
  wait(25s)
  tab.click("End day")
  tab.reload()
  expect pages(tab).size == 7
    and tab.is_visible("Day 7 of 7")
    and tab.is_visible("Nobody drinks alone")
  tab.click("7")
  expect tab.attribute("Find a home for Dawit", "aria-description") == "Free in the morning"
  expect tab.attribute("Find a home for Hirut", "aria-description") == "Free at noon"
}

test "a season is lost if someone never hosted, and one Undo reopens its last day" {
  set_time_limit(120s)
  tab = open_bega()
  play_bega_to_day_six(tab, "G4")
  expect circles(tab)[0] == "Morning Tigist hosts today Then Hana, Tesfaye and Selam"
  end_days(tab, 2)
  expect tab.count(css(".ribbon, .won")) == 0
  expect tab.texts(css(".shortfall"))
    == ["The season ended with 0 lonely cups. Tesfaye never hosted."]
  use(tab, "Home", ["H4"])
  expect tab.texts(css(".caption.refusal"))
    == ["The season is over. Undo or start over to play on."]
  tab.click("End day")
  tab.click("Undo")
  expect tab.is_visible("Day 7 of 7") and pages(tab).size == 6 and tab.count(css(".shortfall")) == 0
}

test "someone who finds a circle before the day ends has no lonely cup" {
  tab = open_bega()
  use(tab, "Gate", ["E8"])
  settle(tab, "Selam", "N3")
  expect caption(tab) == "Selam will join Bekele and Hirut for coffee at noon."
  tab.click("End day")
  settle(tab, "Yonas", "D7")
  end_days(tab, 2)
  expect alone(tab) == ["Tigist", "Dawit"] and cups(tab) == ["0", "2"]
  use(tab, "Take back", ["E8"])
  use(tab, "Gate", ["F3"])
  expect caption(tab) == "Dawit will join Chaltu and Kebede for coffee in the evening."
  tab.click("End day")
  expect cups(tab)[0] == "1" and pages(tab)[3].ends_with("1 lonely cup: Tigist (alone).")
  expect circles(tab)[0] == "Noon Hirut hosts today Then Selam"
}

test "someone who leaves before their turn is passed over, and is still yet to host" {
  tab = open_bega()
  settle(tab, "Selam", "D4")
  tab.click("End day")
  use(tab, "Gate", ["E8"])
  settle(tab, "Yonas", "D7")
  expect cups(tab) == ["2", "0"]
  expect circles(tab)[2] == "Afternoon Almaz hosts today Then Tolosa and Yonas"
  tab.click("End day")
  expect circles(tab)[2] == "Afternoon Yonas hosts today Then Almaz"
  expect yet_to_host(tab)
    == "Tolosa (moved away), Selam, Yonas, Lensa (to come), Hana (to come) and Tesfaye (to come)"
}

test "with nothing built, the page counts 40 cups and names seven, until Start over" {
  tab = open_bega()
  for added in ["3", "4", "3", "5", "7", "9", "9"] {
    expect cups(tab)[1] == added
    tab.click("End day")
  }

  expect cups(tab) == ["40"] and tab.count(css(".squares .open")) == 0
  expect tab.texts(css(".shortfall")) == [
    "The season ended with 40 lonely cups. "
      + "Almaz, Tolosa, Selam, Yonas, Lensa, Hana and Tesfaye never hosted.",
  ]
  restart(tab)
  expect tab.is_visible("Day 1 of 7") and cups(tab) == ["0", "3"] and pages(tab) == []
}

test "two tabs write one diary, and a tab that missed a move doesn't end the day without it" {
  (one, other) = (open_bega(), open_tab("/"))
  one.click("End day")
  other.click("End day")
  expect pages(one).size == 2 and pages(one) == pages(other) and one.is_disabled("Undo")
  settle_unheard(one, ["D4"])
  one.click("End day")
  expect pages(one).size == 2 and waiting(one) == ["Yonas"]
  expect caption(one) == "This chapter has changed in another tab. Have a look, and try again."
}

test "the longest season can be won by the keys, and has no chapter after it" {
  set_time_limit(120s)
  tab = open_tab("/")
  tab.set_frame_rate(4)
  tab.press_in("1", "end")

  // Each move is a tool's key and a square.
  for moves in [
    "tF8 tI6 yA2 yD4", "hG8", "hC1", "", "hG8", "bD4", "bF8 bI6 tC4", "", "gK3 tF2 hN2", "yH5 yI5",
    "hA5 hH2", "",
  ] {
    for move in moves.split(' ') {
      if move.is_empty() { continue }
      tab.press(move[..1])
      tab.press_in(square(move[1..]), "enter")
    }

    tab.press("n")
  }

  expect tab.is_visible("Day 12 of 12") and cups(tab) == ["0"] and pages(tab).size == 12
  expect tab.is_visible("Nobody drinks alone") and not tab.is_visible("Next chapter")
}
