import test_tabs { css, open_tab }
import ./helpers { on_square, settle, squares_with }

with test_tabs

test "each chapter has its own land" {
  tab = open_tab("/")
  things = [".plot", ".house", ".tree", ".gate", ".fence"]
  expect things.map(thing => tab.count(css(".map {thing}"))) == [4, 5, 8, 1, 17]
  tab.click("2")
  expect things.map(thing => tab.count(css(".map {thing}"))) == [2, 8, 8, 1, 35]
}

test "smoke marks the host, and a single cup marks whoever drinks alone" {
  tab = open_tab("/")
  expect squares_with(tab, "hosting") == ["C3"] and tab.count(css(".map .smoke")) == 1
  expect squares_with(tab, "alone") == ["L2", "J8"] and tab.count(css(".map .lone-cup")) == 2
}

test "a name tag has the household's name and free hours" {
  tab = open_tab("/")
  tag = ".map [transform='{on_square("F3")}'] .name-tag"
  expect tab.texts(css("{tag} text")) == ["Mulu"]
  hours = ["morning", "noon", "afternoon", "evening"]
  expect hours.map(hour => tab.count(css("{tag} .free[data-hour={hour}]"))) == [0, 0, 1, 1]
}

test "a trail joins the host's door to each guest's" {
  tab = open_tab("/")
  trails = ".map .trails[data-hour=afternoon] .trail"
  expect tab.count(css(".map .trail")) == 2
  expect tab.count(css("{trails}[d^='M160 166'][d*='Q288 160'][d$='L352 166']")) == 1
  expect tab.count(css("{trails}[d^='M160 166'][d*='Q160 224'][d$='L160 294']")) == 1
}

test "a trail turns the same corner whichever end is hosting" {
  tab = open_tab("/")
  settle(tab, "Selam", "N3")
  trail = css(".trails[data-hour=morning] .trail")
  expect tab.attribute(trail, "d") == "M736 102L768 99Q800 96 832 96L832 96Q864 96 864 131L864 166"
  tab.click("Next day")
  expect tab.attribute(trail, "d") == "M864 166L864 131Q864 96 832 96L832 96Q800 96 768 99L736 102"
}
