// Choosing today's host, from the circles' cards.
import test_tabs { css, open_tab, wait }
import ./helpers {
  caption, choose, circles, end_days, host_button, hosts, open_bega, open_phone, pages,
  play_bega_to_day_six, refusals, saved, settle, settle_unheard, square, squares_with, use,
  yet_to_host,
}

with test_tabs

test "a chosen guest hosts at once, through Undo and a reload, and only the last choice counts" {
  tab = open_bega()
  opened = circles(tab)
  trail = css(".trails[data-hour=morning] .trail")
  expect tab.attribute(trail, "d")?.starts_with("M32 166") == true
  choose(tab, "Dawit")
  expect circles(tab) == ["Morning Dawit hosts today Then Tigist"] + opened[1..]
  expect squares_with(tab, "hosting") == ["D2", "G2", "M3"]
  expect tab.attribute(trail, "d")?.starts_with("M224 102") == true
  expect caption(tab) == "Dawit will host today, in place of Tigist."
  choose(tab, "Tigist")
  expect circles(tab) == opened and squares_with(tab, "hosting") == ["G2", "A3", "M3"]
  expect tab.is_disabled("Start over")
  tab.click("Undo")
  expect hosts(tab) == ["Dawit", "Bekele", "Kebede"]
  tab.reload()
  expect hosts(tab) == ["Dawit", "Bekele", "Kebede"]
  tab.click("End day")
  expect pages(tab)[0].starts_with("Dawit, Bekele and Kebede hosted. 3 lonely cups")
  expect yet_to_host(tab).starts_with("Tigist, Chaltu, ") and hosts(tab)[0] == "Tigist"
}

test "two circles can each have a choice, and the turns go on from the new order" {
  tab = open_bega()
  use(tab, "Gate", ["E8"])
  settle(tab, "Selam", "D4")
  for name in ["Tolosa", "Selam"] { choose(tab, name) }
  expect circles(tab)[0] == "Morning Selam hosts today Then Dawit and Tigist"
  expect circles(tab)[2] == "Afternoon Tolosa hosts today Then Almaz"
  tab.click("End day")
  expect pages(tab) == ["Selam, Bekele, Tolosa and Kebede hosted."]
  settle(tab, "Yonas", "D7")
  expect circles(tab)[2] == "Afternoon Almaz hosts today Then Yonas and Tolosa"
  tab.click("End day")
  expect hosts(tab) == ["Tigist", "Bekele", "Yonas", "Kebede"]
}

test "in Kiremt, Yonas can go first, and nobody else moves" {
  tab = open_tab("/")
  tab.click("10")
  use(tab, "Tree", ["F8", "I6"])
  use(tab, "Yard", ["A2", "D4"])
  tab.click("End day")
  settle(tab, "Yonas", "H2")
  expect circles(tab)[2] == "Afternoon Tolosa hosts today Then Meron, Genet, Yonas and Almaz"
  choose(tab, "Yonas")
  expect circles(tab)[2] == "Afternoon Yonas hosts today Then Meron, Genet, Tolosa and Almaz"
  expect yet_to_host(tab).contains("Yonas")
  for host in ["Meron", "Genet", "Tolosa"] {
    tab.click("End day")
    expect hosts(tab)[2] == host and not yet_to_host(tab).contains("Yonas")
  }
}

test "only those who have company in a season are offered" {
  tab = open_bega()
  expect tab.texts(css(".host-choice button"))
    == ["Dawit", "Tigist", "Bekele", "Hirut", "Chaltu", "Kebede"]
  expect tab.count(css(".how-to-choose")) == 1
  tab.click("{each(1..=7)}")
  expect tab.count(css(".circles button, .how-to-choose")) == 0
}

test "a choice that's out of turn is refused, and is no step for Undo" {
  tab = open_bega()
  tab.click("End day")
  expect tab.texts(css(".host-choice .barred")) == ["Tigist", "Bekele", "Kebede"]
  before = saved(tab)
  tab.click("Watch")
  choose(tab, "Tigist")
  expect caption(tab) == "Tigist can't host again until Dawit has had a turn."
  expect saved(tab) == before and tab.is_visible("Stop")
  tab.click("Undo")
  expect tab.is_visible("Day 1 of 7")
}

test "pressing a name twice chooses once" {
  tab = open_bega()
  tab.double_click(host_button("Dawit"))
  expect caption(tab) == "Dawit will host today, in place of Tigist."
  tab.click("Undo")
  expect hosts(tab)[0] == "Tigist" and tab.is_disabled("Undo")
}

test "the keys alone can choose, which stops Watch and leaves the focus on the card" {
  set_time_limit(120s)
  tab = open_tab("/")
  tab.set_frame_rate(4)
  tab.click("9")
  tab.press("w")
  expect tab.is_visible("Stop")
  for _ in 0..30 {
    if not tab.is_focused(host_button("Tigist")) { tab.press("tab") }
  }

  tab.press(each("enter", "space"))
  expect circles(tab)[0] == "Morning Tigist hosts today Then Zehara"
  expect tab.is_visible("Watch") and tab.is_focused(host_button("Tigist"))
}

test "two tabs build on each other's choices, and one that missed a move makes none" {
  (one, other) = (open_bega(), open_tab("/"))
  choose(one, "Dawit")
  choose(other, "Hirut")
  expect hosts(one) == ["Dawit", "Hirut", "Kebede"] and circles(one) == circles(other)
  settle_unheard(one, ["D4"])
  choose(one, "Tigist")
  expect circles(one)[0] == "Morning Dawit hosts today Then Tigist and Selam"
  expect caption(one) == "This chapter has changed in another tab. Have a look, and try again."
  expect refusals(one) == [caption(one)]
}

test "two newcomers can share a circle and both host, and once it's over the season says so" {
  set_time_limit(120s)
  tab = open_bega()
  play_bega_to_day_six(tab, "G4")
  choose(tab, "Hana")
  expect refusals(tab)
    == ["That would have Tigist host again before Tesfaye has had a turn. Choose Tesfaye first."]
  is_chosen = each(true, false)
  if is_chosen { choose(tab, "Tesfaye") }
  end_days(tab, 2)
  expect tab.is_visible("Nobody drinks alone") == is_chosen and refusals(tab) == []
  (diary, closed) = (pages(tab), saved(tab))
  choose(tab, if is_chosen { "Tigist" } else { "Tesfaye" })
  expect refusals(tab) == ["The season is over. Undo or start over to play on."]
  expect hosts(tab)[0] == "Hana" and pages(tab) == diary and saved(tab) == closed
}

test "a finger can choose, which drops the tapped square" {
  tab = open_phone()
  tab.tap("9")
  tab.tap("Tree")
  tab.tap(square("G6"))
  wait(1s)
  expect tab.is_visible("Build here")
  tab.tap(host_button("Meron"))
  expect circles(tab).has("Afternoon Meron hosts today Then Almaz")
  expect not tab.is_visible("Build here") and tab.count(css(".squares .chosen")) == 0
  expect tab.attribute(square("G6"), "aria-label") == "G6, Rough grass"
  expect tab.attribute("Tree", "aria-description") == "1 left"
  expect tab.bounding_boxes(css(".host-choice button"))
    .all(box => min(box.width, box.height) >= 40.0)
  expect not tab.overflows_horizontally(css("html, .circle"))
}
