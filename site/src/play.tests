// Making moves on the map.
import test_tabs { css, open_tab }
import ./helpers { caption, settle, square, squares_with, tally, use, win_open_land }

with test_tabs

test "the first newcomer moves in with one click, and the next is up" {
  tab = open_tab("/")
  expect caption(tab) == "Choose where Selam will live."
  tab.click(square("N3"))
  expect caption(tab) == "Selam will join Tigist for coffee in the morning."
  expect tally(tab) == "5 of 8 households have company"
  expect tab.texts(css(".newcomers strong")) == ["Chaltu", "Genet"]
  expect tab.texts(css(".newcomers [aria-pressed=true] strong")) == ["Chaltu"]
  expect squares_with(tab, "hosting") == ["L2", "C3"]
}

test "newcomers can move in out of order" {
  tab = open_tab("/")
  settle(tab, "Genet", "D8")
  expect caption(tab) == "Genet will join Almaz, Mulu and Yonas for coffee in the afternoon."
  expect tab.texts(css(".circle small")) == ["Then Mulu, Yonas and Genet"]
}

test "a newcomer who's put too far away is told why, and can be moved" {
  tab = open_tab("/")
  settle(tab, "Chaltu", "N3")
  expect caption(tab) == "Chaltu will drink alone here. Kebede has time, but is 16 minutes away."
  use(tab, "Take back", ["N3"])
  expect caption(tab) == "Chaltu will wait for another home."
  expect tab.texts(css(".newcomers strong")) == ["Selam", "Chaltu", "Genet"]
}

test "a newcomer who has company can't be taken back" {
  tab = open_tab("/")
  use(tab, "Home", ["N3"])
  use(tab, "Take back", ["N3"])
  expect tab.texts(css(".caption.refusal")) == ["Selam has a circle now, and wants to stay."]
  expect tally(tab) == "5 of 8 households have company"
}

test "the page says who joins when one gate suits two, and why the other is still alone" {
  tab = open_tab("/")
  tab.click("7")
  for (name, plot) in [("Kedir", "D1"), ("Bekele", "C3"), ("Kebede", "E3")] {
    settle(tab, name, plot)
  }

  use(tab, "Gate", ["D2"])
  expect caption(tab) == "Kebede will join Kedir for coffee in the evening."
  expect tab.texts(css(".lonely strong")) == ["Bekele"]
  expect tab.texts(css(".lonely small")) == ["Needs a neighbor who can meet at noon."]
}

test "a gate brings two neighbors together, and then can't be taken from them" {
  tab = open_tab("/")
  tab.click("2")
  use(tab, "Gate", ["F3"])
  expect caption(tab) == "Hirut will join Bekele for coffee at noon."
  use(tab, "Take back", ["F3"])
  expect caption(tab) == "That would leave Bekele and Hirut too far apart, and split their circle."
  expect tab.texts(css(".tool .count")) == ["2", "1"]
}

test "yards shorten a walk, run out, and can be taken back" {
  tab = open_tab("/")
  tab.click("3")
  use(tab, "Yard", ["G4"])
  expect caption(tab) == "Tigist and Dawit will be 13 minutes apart, which is still too far."
  use(tab, "Yard", ["B1"])
  expect caption(tab) == "This yard will not bring anyone together yet."
  use(tab, "Yard", ["C1", "D1"])
  expect caption(tab) == "You have no yards left. Take one back to use it here."
  use(tab, "Take back", ["B1"])
  expect caption(tab) == "You will have this yard to use again."
  expect tab.texts(css(".tool .count")) == ["1", "1"]
}

test "a mistake is explained, and costs nothing" {
  tab = open_tab("/")
  tab.click("6")
  for (tool, name, reason) in [
    ("Home", "E2", "A home needs an empty plot. Look for the pegs and string."),
    ("Gate", "E2", "A gate goes in a fence."),
    ("Tree", "I1", "A tree goes on rough grass."),
    ("Take back", "G1", "You can take back only what you've built."),
  ] {
    use(tab, tool, [name])
    expect tab.texts(css(".caption.refusal")) == [reason]
  }

  expect tab.texts(css(".tool .count")) == ["6", "2", "4", "2"]
  tab.click("7")
  use(tab, "Home", ["A6"])
  expect tab.texts(css(".caption.refusal")) == ["A home needs a square of rough grass."]
}

test "clicking twice builds once" {
  tab = open_tab("/")
  tab.click("4")
  use(tab, "Tree", ["J4", "J4"])
  expect tab.texts(css(".tool .count")) == ["2", "2"]
}

test "a chapter offers only its own tools" {
  tab = open_tab("/")
  expect tab.texts(css(".tool-name")) == ["Home", "Take back"]
  tab.click("7")
  expect tab.texts(css(".tool-name")) == ["Home", "Gate", "Yard", "Tree", "Take back"]
  expect tab.texts(css(".tool .count")) == ["28"]
}

test "the arrow keys move over the map, stop at its edge, and Enter builds" {
  tab = open_tab("/")
  tab.focus(square("M2"))
  for key in ["right", "right", "down"] { tab.press(key) }
  expect tab.is_focused(square("N3")) and tab.count(css(".squares [tabindex='0']")) == 1
  tab.press("enter")
  expect tab.attribute(square("N3"), "aria-label") == "N3, Selam's home"
  for key in ["left", "up", "up", "up"] { tab.press(key) }
  expect tab.is_focused(square("M1"))
}

test "the open land holds everyone, and goes on through a day" {
  set_time_limit(120s)
  tab = open_tab("/")
  win_open_land(tab)
  expect tally(tab) == "28 of 28 households have company"
  expect tab.is_visible("Nobody drinks alone") and tab.is_visible("Next chapter")
  tab.click("Next day")
  tab.reload()
  expect tab.count(css(".map .house")) == 28 and tab.is_visible("Day 2")
}
