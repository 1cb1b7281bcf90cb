// The smoke that marks today's hosts, as it's drawn.
import random
import test_tabs { BoundingBox, BrowserTab, css, open_tab, wait }
import ./helpers { caption, host_button, settle, square, squares_with, today, use }

with test_tabs

// Those of the squares that have any smoke over them.
fn smoky(tab: BrowserTab, names: [Str]) -> List<Text> {
  smoke = tab.bounding_boxes(css(".map .smoke"))
  names
    .filter(name => smoke.any(box => box.overlaps(tab.bounding_box(square(name)))))
    .map(name => Text(name))
}

test "smoke marks the host, and nobody who's alone" {
  tab = open_tab("/")
  expect squares_with(tab, "hosting") == ["C3"] and tab.count(css(".map .smoke")) == 1
}

test "the smoke goes round the circle, and a newcomer's turn comes before any second one" {
  tab = open_tab("/")
  tab.click("Next day")
  expect caption(tab) == "It's day 2, and the turn to host has come to Mulu."
  expect squares_with(tab, "hosting") == ["F3"]
  settle(tab, "Genet", "D8")
  expect tab.texts(css(".circle small")) == ["Then Yonas, Genet and Almaz"]
  for home in ["C5", "D8", "C3", "F3"] {
    tab.click("Next day")
    expect squares_with(tab, "hosting") == [home]
  }

  tab.reload()
  expect today(tab) == "Day 6" and tab.texts(css(".circle strong")) == ["Mulu hosts today"]
}

test "in Kiremt, a host's smoke is on their own home, and not on the one above" {
  tab = open_tab("/")
  tab.set_reduced_motion(each(false, true))
  tab.click("10")
  tab.click(host_button("Samuel"))
  expect smoky(tab, ["L2", "N2", "N3"]) == ["N3"]
  use(tab, "Tree", ["F8", "I6"])
  expect smoky(tab, ["D5", "D6"]) == ["D6"] and squares_with(tab, "alone").has("D5")
  cup = tab.bounding_boxes(css(".map .lone-cup"))
  expect not tab.bounding_boxes(css(".map .smoke")).any(box => cup.any(it => it.overlaps(box)))
}

test "of three homes in a column, only the host's has smoke, with or without Watch" {
  set_time_limit(120s)
  tab = open_tab("/")
  tab.set_frame_rate(4)
  tab.click("7")
  use(tab, "Home", ["G4", "G5", "G3"])
  if each(false, true) { tab.click("Watch") }
  for home in ["G4", "G5", "G3"] {
    for _ in 0..4 {
      wait(1s)
      expect smoky(tab, ["G3", "G4", "G5"]) == [Text(home)]
      (smoke, names) = (tab.bounding_box(css(".smoke")), tab.bounding_boxes(css(".name-tag")))
      expect not names.any(name => name.overlaps(smoke))
    }

    tab.click("Next day")
  }
}

// Each host on the cards has smoke that starts in the upper half of their square, where the roof
// is. No smoke lies over a name, or over any other home, even one that's only previewed.
fn expect_true_smoke(tab: BrowserTab) {
  hosts = tab.texts(css(".circle strong")).map(line => line.cut(' ').0)
  smoke = tab.bounding_boxes(css(".map .smoke"))
  homes = tab.bounding_boxes(css(".squares [aria-label$=' home']"))
    + squares_with(tab, "to-be-built").map(name => tab.bounding_box(square(name)))
  names = tab.bounding_boxes(css(".map .name-tag"))
  expect smoke.size == hosts.size
  for host in hosts {
    home = tab.bounding_box(css(".squares [aria-label$=\", {host}'s home\"]"))
    roof = BoundingBox { ..home, height: home.height / 2.0 }
    own = smoke.first_where(box => box.overlaps(roof)) else panic("{host}'s roof has no smoke")
    expect own.height >= home.height / 5.0 and not names.any(name => name.overlaps(own))
    expect homes.all(other => other == home or not other.overlaps(own))
  }
}

test "smoke marks today's hosts and nobody else, however the homes are packed" {
  set_time_limit(120s)
  tab = open_tab("/")
  tab.set_frame_rate(4)
  seed = each(1..=4)
  tab.set_reduced_motion(seed == 4)
  tab.click("7")
  var plots = "G1 H1 I1 J1 G2 H2 I2 J2 G3 H3 J3 G4 H4 I4 J4 G5 H5 I5 J5".split(' ').list()
  var draws = random.new(u64(seed))
  draws.shuffle(edit plots)
  use(tab, "Home", plots[..14])
  for free in plots[14..] {
    tab.click("Next day")
    expect_true_smoke(tab)
    tab.hover(square(free))
    expect_true_smoke(tab)
  }
}

test "so it does in each chapter as it opens, and on the next days" {
  set_time_limit(120s)
  tab = open_tab("/")
  tab.set_frame_rate(4)
  tab.click("{each(1, 2, 3, 4, 5, 8, 9, 10)}")
  for _ in 0..3 {
    expect_true_smoke(tab)
    tab.press("n")
  }
}
