import test_tabs { css, open_tab }
import ./helpers { restart, settle, tally, use }

with test_tabs

test "the winning move starts the day, and leads on to the next chapter" {
  tab = open_tab("/")
  use(tab, "Home", ["N3", "L9"])
  expect not tab.is_visible("Nobody drinks alone") and tab.count(css(".won")) == 0
  use(tab, "Home", ["D8"])
  expect tab.is_visible("Nobody drinks alone") and tab.is_visible("Stop")
  tab.click("Next chapter")
  expect tab.texts(css(".story h2")) == ["Over the fence"] and tab.is_focused(css(".story h2"))
  expect not tab.is_visible("Nobody drinks alone") and tab.is_visible("Watch")
}

test "a chapter keeps its tick when it's started over" {
  tab = open_tab("/")
  use(tab, "Home", ["N3", "L9", "D8"])
  restart(tab)
  expect not tab.is_visible("Nobody drinks alone")
  tab.reload()
  expect tab.count(css(".won")) == 1 and tab.count(css("[aria-selected=true] .won")) == 1
}

test "housing everyone in the wrong order isn't a win" {
  tab = open_tab("/")
  tab.click("5")
  use(tab, "Home", ["D7", "D5", "D3", "M9"])
  expect tally(tab) == "12 of 13 households have company"
  expect not tab.is_visible("Nobody drinks alone") and tab.count(css(".stuck")) == 1
  restart(tab)
  expect tab.count(css(".stuck")) == 0
  for (name, plot) in [("Dawit", "D3"), ("Selam", "D5"), ("Lensa", "D7"), ("Nuru", "M9")] {
    settle(tab, name, plot)
  }

  expect tab.is_visible("Nobody drinks alone")
}
