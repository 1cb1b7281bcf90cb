import test_tabs { css, open_tab }
import ./helpers { caption, restart, settle, square, tally, use }

with test_tabs

test "README.md's example wins the first chapter" {
  tab = open_tab("/")
  expect tally(tab) == "3 of 8 households have company"
  for (plot, told, in_company) in [
    ("N3", "Selam will join Tigist for coffee in the morning.", 5),
    ("L9", "Chaltu will join Kebede for coffee in the evening.", 7),
    ("D8", "Genet will join Almaz, Mulu and Yonas for coffee in the afternoon.", 8),
  ] {
    tab.click(square(plot))
    expect caption(tab) == told and tally(tab) == "{in_company} of 8 households have company"
  }

  expect tab.is_visible("Nobody drinks alone") and tab.is_visible("Next chapter")
  expect tab.count(css("[aria-selected=true] .won")) == 1
}

test "the winning move starts the day, and leads on to the next chapter" {
  tab = open_tab("/")
  use(tab, "Home", ["N3", "L9"])
  expect not tab.is_visible("Nobody drinks alone") and tab.count(css(".won")) == 0
  use(tab, "Home", ["D8"])
  expect tab.is_visible("Nobody drinks alone") and tab.is_visible("Stop")
  tab.click("Next chapter")
  expect tab.texts(css(".story h2")) == ["Over the fence"] and tab.is_focused(css(".story h2"))
  expect not tab.is_visible("Nobody drinks alone") and tab.is_visible("Watch")
}

test "a chapter keeps its tick when it's started over" {
  tab = open_tab("/")
  use(tab, "Home", ["N3", "L9", "D8"])
  restart(tab)
  expect not tab.is_visible("Nobody drinks alone")
  tab.reload()
  expect tab.count(css(".won")) == 1 and tab.count(css("[aria-selected=true] .won")) == 1
}

test "housing everyone in the wrong order isn't a win" {
  tab = open_tab("/")
  tab.click("5")
  use(tab, "Home", ["D7", "D5", "D3", "M9"])
  expect tally(tab) == "12 of 13 households have company"
  expect not tab.is_visible("Nobody drinks alone") and tab.count(css(".stuck")) == 1
  restart(tab)
  expect tab.count(css(".stuck")) == 0
  for (name, plot) in [("Dawit", "D3"), ("Selam", "D5"), ("Lensa", "D7"), ("Nuru", "M9")] {
    settle(tab, name, plot)
  }

  expect tab.is_visible("Nobody drinks alone")
}
