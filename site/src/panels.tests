import test_tabs { css, open_tab }
import ./helpers { use }

with test_tabs

test "the tally counts those who are still waiting, and those who are alone" {
  tab = open_tab("/")
  expect tab.texts(css(".tally")) == ["3 of 8 households have company"]
  expect tab.count(css(".cups span")) == 8 and tab.count(css(".cups .poured")) == 3
}

test "a circle shows its hour, its host and whose turns are next" {
  tab = open_tab("/")
  expect tab.texts(css(".circle .when")) == ["Afternoon"]
  expect tab.texts(css(".circle strong")) == ["Almaz hosts today"]
  expect tab.texts(css(".circle small")) == ["Then Mulu and Yonas"]
}

test "with no circles, the list says so" {
  tab = open_tab("/")
  tab.click("7")
  expect tab.is_visible("There are none yet. It only takes two.")
  expect tab.count(css(".lonely")) == 0
}

test "everyone who's alone is told what's in the way" {
  tab = open_tab("/")
  tab.click("2")
  expect tab.texts(css(".lonely strong"))
    == ["Bekele", "Hirut", "Dawit", "Samuel", "Almaz", "Zehara"]
  expect tab.texts(css(".lonely small"))[0] == "Hirut has time, but there's no way through."
  expect tab.texts(css(".lonely small"))[3] == "Needs a neighbor who can meet in the evening."
  tab.click("3")
  expect tab.texts(css(".lonely small"))[0] == "Dawit has time, but is 15 minutes away."
  tab.click("5")
  expect tab.texts(css(".lonely small"))[3] == "Almaz's circle would suit, but it's full."
  expect tab.attribute(css(".lonely li:last-child .hours"), "aria-label")
    == "Free in the morning and in the afternoon"
}

test "the circles are listed in the order in which they meet" {
  tab = open_tab("/")
  use(tab, "Home", ["N3", "L9"])
  expect tab.texts(css(".circle .when")) == ["Morning", "Afternoon", "Evening"]
}
