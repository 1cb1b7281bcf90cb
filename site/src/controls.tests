// How the controls differ in what they do to Watch, the pointer, the tool and the caption.
import test_tabs { css, open_tab, wait }
import ./helpers {
  caption, choose, host_button, open_bega, open_phone, restart, square, squares_with, tally, use,
}

with test_tabs

test "a choice of host stops Watch, but Undo doesn't, and nor does Redo of a day or a choice" {
  tab = open_bega()
  for control in ["End day", "Undo", "Watch", "Redo"] { tab.click(control) }
  expect caption(tab) == "It's day 2. Yonas arrives." and tab.is_visible("Stop")
  tab.click("Undo")
  expect tab.is_visible("Stop")
  choose(tab, "Dawit")
  expect tab.is_visible("Watch")
  for control in ["Undo", "Watch", "Redo"] { tab.click(control) }
  expect caption(tab) == "Dawit will host today, in place of Tigist." and tab.is_visible("Stop")
}

test "Undo of a win keeps the tick, and Redo brings back the ribbon without starting Watch" {
  tab = open_tab("/")
  use(tab, "Home", ["N3", "L9", "D8"])
  for control in ["Stop", "Undo"] { tab.click(control) }
  expect tally(tab) == "7 of 8 households have company"
  expect tab.count(css(".ribbon")) == 0 and tab.count(css("[aria-selected=true] .won")) == 1
  tab.click("Redo")
  expect tab.count(css(".ribbon")) == 1 and caption(tab) == "Everyone has a home."
  expect tab.is_visible("Watch")
}

test "with reduced motion, the winning move brings the ribbon, and doesn't start Watch" {
  tab = open_tab("/")
  tab.set_reduced_motion(true)
  use(tab, "Home", ["N3", "L9", "D8"])
  expect tab.count(css(".ribbon")) == 1 and tab.is_visible("Watch")
}

test "Start over goes back to the Home tool, but its Redo doesn't" {
  tab = open_tab("/")
  chosen_tool = css(".tool[aria-pressed=true] .tool-name")
  tab.click("2")
  use(tab, "Gate", ["F3"])
  restart(tab)
  expect tab.texts(chosen_tool) == ["Home"]
  for control in ["Undo", "Gate", "Redo"] { tab.click(control) }
  expect caption(tab).starts_with("The chapter starts over.") and tab.texts(chosen_tool) == ["Gate"]
}

test "a home's walks outlast a move, its Undo and Redo, and a refused choice, but not End day" {
  tab = open_bega()
  tab.click(square("A3"))
  expect squares_with(tab, "featured") == ["A3"]
  use(tab, "Gate", ["E8"])
  for control in ["Undo", "Redo"] { tab.click(control) }
  expect squares_with(tab, "featured") == ["A3"]
  tab.click("End day")
  expect squares_with(tab, "featured") == []
  tab.click(square("A3"))
  choose(tab, "Tigist")
  expect tab.count(css(".refused-choice")) == 1 and squares_with(tab, "featured") == ["A3"]
}

test "a home's walks go with a choice that's made" {
  tab = open_bega()
  tab.click(square("A3"))
  choose(tab, "Dawit")
  expect squares_with(tab, "featured") == []
}

test "a refused choice shows by the cards, and leaves a tapped square's preview and button" {
  tab = open_phone()
  for target in ["8", "End day", square("B4")] { tab.tap(target) }
  wait(1s)
  tab.tap(host_button("Tigist"))
  expect tab.texts(css(".refused-choice"))
    == ["Tigist can't host again until Dawit has had a turn."]
  expect caption(tab) == "Selam would join Dawit and Tigist for coffee in the morning."
  expect tab.is_visible("Build here")
}
