import test_tabs { BrowserTab, css, open_tab, wait }
import ./helpers { on_square, settle, square, squares_with }

with test_tabs

test "each chapter has its own land" {
  tab = open_tab("/")
  things = [".plot", ".house", ".tree", ".gate", ".fence"]
  expect things.map(thing => tab.count(css(".map {thing}"))) == [4, 5, 8, 1, 17]
  tab.click("2")
  expect things.map(thing => tab.count(css(".map {thing}"))) == [2, 8, 8, 1, 35]
}

test "a single cup marks whoever drinks alone" {
  tab = open_tab("/")
  expect squares_with(tab, "alone") == ["L2", "J8"] and tab.count(css(".map .lone-cup")) == 2
}

// No cup touches a name or its hours, or another cup, or the map's edge, and nothing but the
// squares' outlines is drawn after the cups.
fn expect_clear_cups(tab: BrowserTab, count: Int) {
  expect tab.count(css(".map .alone ~ :not(.alone, .squares)")) == 0
  (map, cups) = (tab.bounding_box(css(".map")), tab.bounding_boxes(css(".map .lone-cup")))
  names = tab.bounding_boxes(css(".map .name-tag"))
  expect cups.size == count
  for cup in cups {
    expect not names.any(name => name.overlaps(cup))
    expect cups.count(other => other.overlaps(cup)) == 1
    expect map.x <= cup.x and cup.x + cup.width <= map.x + map.width
  }
}

test "when Kiremt opens, all four red cups can be seen whole, and so can the names" {
  tab = open_tab("/")
  tab.resize(each(360, 1280), 740)
  tab.click("10")
  expect squares_with(tab, "alone") == ["A1", "D5", "D6", "K8"]
  expect_clear_cups(tab, 4)
}

test "a red cup keeps clear with homes all round it, and at the map's edge" {
  set_time_limit(120s)
  tab = open_tab("/")
  tab.click("7")

  // Bekele is in the middle, Meron is cut off beside him, and Kebede is at the right-hand edge,
  // below Dawit.
  for (name, plot) in [
    ("Bekele", "C8"), ("Tigist", "C7"), ("Almaz", "C9"), ("Tolosa", "B8"), ("Meron", "D8"),
    ("Zehara", "D7"), ("Dawit", "N2"), ("Kebede", "N3"),
  ] {
    settle(tab, name, plot)
  }

  tab.click(square("C9"))
  expect squares_with(tab, "alone") == ["N2", "N3", "C8", "D8"]
  for _ in 0..6 {
    wait(400ms)
    expect_clear_cups(tab, 4)
  }
}

test "a name tag has the household's name and free hours" {
  tab = open_tab("/")
  tag = ".map [transform='{on_square("F3")}'] .name-tag"
  expect tab.texts(css("{tag} text")) == ["Mulu"]
  hours = ["morning", "noon", "afternoon", "evening"]
  expect hours.map(hour => tab.count(css("{tag} .free[data-hour={hour}]"))) == [0, 0, 1, 1]
}

test "a trail joins the host's door to each guest's" {
  tab = open_tab("/")
  trails = ".map .trails[data-hour=afternoon] .trail"
  expect tab.count(css(".map .trail")) == 2
  expect tab.count(css("{trails}[d^='M160 166'][d*='Q288 160'][d$='L352 166']")) == 1
  expect tab.count(css("{trails}[d^='M160 166'][d*='Q160 224'][d$='L160 294']")) == 1
}

test "a trail turns the same corner whichever end is hosting" {
  tab = open_tab("/")
  settle(tab, "Selam", "N3")
  trail = css(".trails[data-hour=morning] .trail")
  expect tab.attribute(trail, "d") == "M736 102L768 99Q800 96 832 96L832 96Q864 96 864 131L864 166"
  tab.click("Next day")
  expect tab.attribute(trail, "d") == "M864 166L864 131Q864 96 832 96L832 96Q800 96 768 99L736 102"
}
