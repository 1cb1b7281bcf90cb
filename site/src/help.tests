import test_tabs { css, open_tab }
import ./helpers { square, tally }

with test_tabs

test "the guide gives the crossing times, and keeps the keys from the game" {
  tab = open_tab("/")
  tab.click("How to play")
  expect tab.texts(css(".crossings dt")) == ["Rough grass", "Cobbled lane", "Gate", "Shared yard"]
  expect tab.texts(css(".crossings dd")) == ["3", "2", "2", "1"]
  tab.press("n")
  tab.click("Back to the coffee")
  expect tab.count(css(".guide")) == 0 and tab.is_visible("Day 1")
}

test "each shortcut does what the guide says" {
  tab = open_tab("/")
  tab.click("6")
  for (key, tool) in [
    ("g", "Gate"), ("y", "Yard"), ("t", "Tree"), ("b", "Take back"), ("h", "Home"),
  ] {
    tab.press(key)
    expect tab.texts(css(".tool[aria-pressed=true] .tool-name")) == [tool]
  }

  tab.click(square("G6"))
  tab.press("ctrl+z")
  expect tally(tab) == "0 of 14 households have company"
  tab.press("ctrl+shift+z")
  expect tally(tab) == "2 of 14 households have company"
  tab.press("n")
  tab.press("w")
  expect tab.is_visible("Day 2") and tab.is_visible("Stop")
}

test "the guide explains the seasons, and has their name for the key that ends a day" {
  tab = open_tab("/")
  tab.click("8")
  tab.click("How to play")
  expect tab.is_visible("Seasons") and tab.has_text(css(".guide"), "one lonely cup")
  expect tab.has_text(css(".shortcuts"), "End day") and not tab.has_text(css(".guide"), "Next day")
}

test "the guide explains choosing a host, and the rule that limits it" {
  tab = open_tab("/")
  tab.click("How to play")
  expect tab.is_visible("Choosing today's host")
  expect tab.has_text(css(".guide"), "Everyone still hosts once before anyone hosts twice.")
}
