// The smoke that marks today's hosts, as it's drawn.
import test_tabs { BrowserTab, css, open_tab, wait }
import ./helpers { host_button, square, squares_with, use }

with test_tabs

// Those of the squares that have any smoke over them.
fn smoky(tab: BrowserTab, names: [Str]) -> List<Text> {
  smoke = tab.bounding_boxes(css(".map .smoke"))
  names
    .filter(name => smoke.any(box => box.overlaps(tab.bounding_box(square(name)))))
    .map(name => Text(name))
}

test "in Kiremt, a host's smoke is on their own home, and not on the one above" {
  tab = open_tab("/")
  tab.set_reduced_motion(each(false, true))
  tab.click("10")
  tab.click(host_button("Samuel"))
  expect smoky(tab, ["L2", "N2", "N3"]) == ["N3"]
  use(tab, "Tree", ["F8", "I6"])
  expect smoky(tab, ["D5", "D6"]) == ["D6"] and squares_with(tab, "alone").has("D5")
  cup = tab.bounding_boxes(css(".map .lone-cup"))
  expect not tab.bounding_boxes(css(".map .smoke")).any(box => cup.any(it => it.overlaps(box)))
}

test "of three homes in a column, only the host's has smoke, with or without Watch" {
  set_time_limit(120s)
  tab = open_tab("/")
  tab.set_frame_rate(4)
  tab.click("7")
  use(tab, "Home", ["G4", "G5", "G3"])
  if each(false, true) { tab.click("Watch") }
  for home in ["G4", "G5", "G3"] {
    for _ in 0..4 {
      wait(1s)
      expect smoky(tab, ["G3", "G4", "G5"]) == [Text(home)]
      (smoke, names) = (tab.bounding_box(css(".smoke")), tab.bounding_boxes(css(".name-tag")))
      expect not names.any(name => name.overlaps(smoke))
    }

    tab.click("Next day")
  }
}
