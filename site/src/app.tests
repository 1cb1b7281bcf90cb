import test_tabs { css, open_tab }

with test_tabs

test "each chapter has its own land" {
  tab = open_tab("/")
  things = [".plot", ".house", ".tree", ".gate", ".fence"]
  expect things.map(thing => tab.count(css(".map {thing}"))) == [4, 5, 8, 1, 17]
  tab.click("2")
  expect things.map(thing => tab.count(css(".map {thing}"))) == [2, 8, 8, 1, 35]
}
