import test_tabs { css, open_tab }

with test_tabs

test "each chapter has its own land" {
  tab = open_tab("/")
  expect tab.count(css(".map .plot")) == 4
  tab.click("2")
  expect tab.count(css(".map .plot")) == 2
}
