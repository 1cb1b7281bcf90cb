import test_tabs { BrowserTab, css, open_tab }
import ./helpers { caption, on_square, settle, square, squares_with, tally, use }

with test_tabs

fn mark_on(tab: BrowserTab, class: Str, name: Str) -> List<Text> {
  tab.texts(css(".map .{class}[transform='{on_square(name)}'] text"))
}

test "pointing at a plot shows what would happen, and changes nothing" {
  tab = open_tab("/")
  tab.hover(square("N3"))
  expect caption(tab) == "Selam would join Tigist for coffee in the morning."
  expect squares_with(tab, "to-be-built") == ["N3"] and mark_on(tab, "near", "L2") == ["4 min"]
  tab.hover(css("h1"))
  expect caption(tab) == "Choose where Selam will live."
  expect squares_with(tab, "to-be-built") == [] and tally(tab) == "3 of 8 households have company"
}

test "pointing at any other square says how long it takes to cross" {
  tab = open_tab("/")
  for (name, text) in [
    ("H2", "Rough grass: 3 minutes to cross."),
    ("F7", "Cobbled lane, in the shade: 1 minute to cross."),
    ("B2", "Fence: nobody can walk through."),
    ("F3", "Mulu: Weaves cotton in Shiro Meda. Has coffee with Almaz and Yonas in the afternoon."),
  ] {
    tab.hover(square(name))
    expect caption(tab) == text
  }
}

test "a home's reach is the squares that take ten minutes or less" {
  tab = open_tab("/")
  tab.click("2")
  tab.hover(square("C3"))
  expect squares_with(tab, "within") == ["D3", "E3", "C4", "D4", "E4", "D5"]
  expect mark_on(tab, "within", "E4") == ["3"] and squares_with(tab, "near") == ["E5"]
  tab.click("4")
  tab.hover(square("C5"))
  expect mark_on(tab, "within", "H5") == ["10"] and mark_on(tab, "within", "I5") == []
}

test "a clicked home keeps its reach, which grows with each preview" {
  tab = open_tab("/")
  tab.click("2")
  use(tab, "Gate", ["C3"])
  tab.hover(square("F3"))
  expect caption(tab) == "Hirut would join Bekele for coffee at noon."
  expect squares_with(tab, "featured") == ["C3"] and mark_on(tab, "near", "I3") == ["6 min"]
  tab.click(square("C3"))
  expect squares_with(tab, "featured") == []
}

test "a home is found from its card, and let go in another chapter" {
  tab = open_tab("/")
  tab.click("2")
  tab.click(css(".lonely li:first-child button"))
  expect squares_with(tab, "featured") == ["C3"]
  tab.click("1")
  expect squares_with(tab, "featured") == []
}

test "a move that would split a circle is flagged before it's made" {
  tab = open_tab("/")
  tab.click("2")
  use(tab, "Gate", ["F3"])
  tab.click("Take back")
  tab.hover(square("F3"))
  expect tab.texts(css(".caption.refusal"))
    == ["That would leave Bekele and Hirut too far apart, and split their circle."]
}

test "the arrow keys preview too" {
  tab = open_tab("/")
  tab.focus(square("N2"))
  tab.press("down")
  expect caption(tab) == "Selam would join Tigist for coffee in the morning."
}

test "so does coming back to a square by Tab" {
  tab = open_tab("/")
  tab.focus(square("N3"))
  tab.press("tab")
  expect caption(tab) == "Choose where Selam will live."
  tab.press("shift+tab")
  expect caption(tab) == "Selam would join Tigist for coffee in the morning."
}

test "a walk takes as long from either home, on the map and in the reason for being alone" {
  tab = open_tab("/")
  tab.click("4")
  use(tab, "Tree", ["E4"])
  expect tab.texts(css(".lonely small"))[..2]
    == ["Hirut has time, but is 17 minutes away.", "Bekele has time, but is 17 minutes away."]
  use(tab, "Tree", ["H4", "J4"])
  for (from, to) in [("C5", "K2"), ("K2", "C5")] {
    tab.hover(square(from))
    expect mark_on(tab, "near", to) == ["10 min"]
  }
}

test "a preview hides the red cup of whoever would get company, until the pointer leaves" {
  tab = open_tab("/")
  tab.click("6")
  tab.hover(square("G6"))
  expect squares_with(tab, "alone") == ["A1", "N1", "L4", "A6", "M7", "A9", "F9"]
  expect squares_with(tab, "hosting") == []
  tab.hover(css("h1"))
  expect squares_with(tab, "alone") == ["A1", "N1", "F2", "L4", "A6", "M7", "A9", "F9"]
}

// Previews a move and then makes it. The preview must have kept just the cups that the move leaves.
fn expect_true_cups(tab: BrowserTab, tool: Str, name: Str) {
  before = squares_with(tab, "alone")
  tab.click(tool)
  tab.hover(square(name))
  previewed = squares_with(tab, "alone")
  tab.click(square(name))
  tab.hover(css("h1"))
  after = squares_with(tab, "alone")

  // A home that's taken back hasn't been given company.
  expect previewed == before.filter(home => after.has(home) or home == name)
}

test "with any tool, the cups that a preview hides are of those to whom the move gives company" {
  set_time_limit(120s)
  tab = open_tab("/")
  (chapter, moves) = each(
    ("1", [("Home", "D8"), ("Take back", "D8"), ("Home", "A1"), ("Home", "N3")]),
    ("2", [("Gate", "B3"), ("Gate", "F3"), ("Take back", "F3"), ("Gate", "D6")]),
    ("3", [("Yard", "G4"), ("Yard", "H4"), ("Yard", "F4"), ("Yard", "B1")]),
    ("4", [("Tree", "E4"), ("Tree", "H4"), ("Tree", "J4"), ("Home", "F6")]),
  )

  tab.click(chapter)
  cups = tab.count(css(".lone-cup"))
  for (tool, name) in moves { expect_true_cups(tab, tool, name) }
  expect tab.count(css(".lone-cup")) < cups
}

test "taking back a home would give company to those whom it parts, and not to its own household" {
  tab = open_tab("/")
  tab.click("7")

  // Almaz blocks the gate at D5, between Tigist and Dawit.
  for (name, plot) in [("Almaz", "D4"), ("Tigist", "D3"), ("Dawit", "D7")] {
    settle(tab, name, plot)
  }

  tab.click("Take back")
  tab.hover(square("D4"))
  expect caption(tab) == "Dawit would join Tigist for coffee in the morning."
  expect squares_with(tab, "alone") == ["D4"]
}

test "a preview says that the oldest circle wins a tie, and gives no reason if there's no choice" {
  tab = open_tab("/")
  tab.hover(square("N3"))
  expect caption(tab) == "Selam would join Tigist for coffee in the morning."
  tab.click("6")
  tab.hover(square("G6"))
  expect caption(tab)
    == "Selam would join Hirut for coffee at noon. "
      + "Hirut's is the oldest of the circles that tie for smallest."
  tab.click(square("G6"))
  expect caption(tab) == "Selam will join Hirut for coffee at noon."
}

test "a preview says that the smallest circle wins, whatever ties there are among larger ones" {
  tab = open_tab("/")
  tab.click("7")
  for (name, plot) in [
    ("Tigist", "C7"), ("Dawit", "D7"), ("Bekele", "F7"), ("Hirut", "G7"), ("Kebede", "E8"),
  ] {
    settle(tab, name, plot)
  }

  tab.click("Find a home for Ayelech")
  tab.hover(square("E7"))
  expect caption(tab)
    == "Ayelech would join Kebede for coffee in the evening. "
      + "Kebede's is the smallest of the circles that suit Ayelech."
  tab.click("Find a home for Selam")
  tab.hover(square("E7"))
  expect caption(tab)
    == "Selam would join Tigist and Dawit for coffee in the morning. "
      + "Tigist's is the oldest of the circles that tie for smallest."
}
