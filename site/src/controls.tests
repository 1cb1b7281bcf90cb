// How the controls differ in what they do to Watch, the pointer, the tool and the caption.
import test_tabs { css, open_tab, wait }
import ./helpers {
  caption, choose, host_button, open_bega, open_phone, refusals, restart, square, squares_with,
  tally, use,
}

with test_tabs

test "with reduced motion, the winning move brings the ribbon, and doesn't start Watch" {
  tab = open_tab("/")
  tab.set_reduced_motion(true)
  use(tab, "Home", ["N3", "L9", "D8"])
  expect tab.count(css(".ribbon")) == 1 and tab.is_visible("Watch")
}

test "a home's walks outlast a move, its Undo and Redo, and a refused choice, but not End day" {
  tab = open_bega()
  tab.click(square("A3"))
  expect squares_with(tab, "featured") == ["A3"]
  use(tab, "Gate", ["E8"])
  for control in ["Undo", "Redo"] { tab.click(control) }
  expect squares_with(tab, "featured") == ["A3"]
  tab.click("End day")
  expect squares_with(tab, "featured") == []
  tab.click(square("A3"))
  choose(tab, "Tigist")
  expect tab.count(css(".refused-choice")) == 1 and squares_with(tab, "featured") == ["A3"]
}

test "a home's walks go with a choice that's made" {
  tab = open_bega()
  tab.click(square("A3"))
  choose(tab, "Dawit")
  expect squares_with(tab, "featured") == []
}

test "a refused choice shows by the cards, and leaves a tapped square's preview and button" {
  tab = open_phone()
  for target in ["8", "End day", square("B4")] { tab.tap(target) }
  wait(1s)
  tab.tap(host_button("Tigist"))
  expect refusals(tab) == ["Tigist can't host again until Dawit has had a turn."]
  expect caption(tab) == "Selam would join Dawit and Tigist for coffee in the morning."
  expect tab.is_visible("Build here")
}

test "Start over asks first, and only a yes clears the chapter" {
  tab = open_tab("/")
  tab.click("7")
  use(tab, "Home", ["G4", "H4"])
  tab.click("Start over")
  expect tab.has_text(css("dialog"), "Start over in chapter 7, “A sefer of your own”?")
  expect tab.texts(css("dialog button")) == ["Keep playing", "Start over"]
  expect tab.is_focused("Keep playing")
  tab.press(each("escape", "enter"))
  expect tab.count(css("dialog")) == 0 and tally(tab) == "2 of 28 households have company"
  tab.reload()
  expect tally(tab) == "2 of 28 households have company"
  restart(tab)
  expect tally(tab) == "0 of 28 households have company"
  tab.click("Undo")
  expect tally(tab) == "2 of 28 households have company"
}
