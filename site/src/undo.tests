// How far Undo goes back, and for how long. Redo has redo.tests.
import test_tabs { css, open_tab }
import ./helpers { restart, settle, square, squares_with, tally, use }

with test_tabs

test "Undo and Redo step through the moves, and skip a refused one" {
  tab = open_tab("/")
  expect tab.is_disabled("Undo") and tab.is_disabled("Redo") and tab.is_disabled("Start over")
  use(tab, "Home", ["N3", "A1", "L9"])
  expect tally(tab) == "7 of 8 households have company"
  tab.click("Undo")
  tab.click("Undo")
  expect tally(tab) == "3 of 8 households have company" and tab.is_disabled("Undo")
  tab.click("Redo")
  expect tally(tab) == "5 of 8 households have company"
}

test "Undo winds the calendar back with the move, and Redo winds it on again" {
  tab = open_tab("/")
  tab.click("Next day")
  use(tab, "Home", ["D8"])
  tab.click("Next day")
  tab.click("Undo")
  expect tab.is_visible("Day 2") and squares_with(tab, "hosting") == ["F3"]
  expect tab.is_disabled("Undo")
  tab.click("Redo")
  expect tab.is_visible("Day 3") and squares_with(tab, "hosting") == ["C5"]
}

test "Undo goes back 200 steps, and no further" {
  set_time_limit(120s)
  tab = open_tab("/")
  tab.click("7")
  settle(tab, "Tigist", "G4")
  settle(tab, "Dawit", "H4")
  for _ in 0..100 {
    for tool_key in ["y", "b"] {
      tab.press(tool_key)
      tab.click(square("B8"))
    }
  }

  for _ in 0..199 { tab.press("ctrl+z") }
  expect tab.attribute(square("B8"), "aria-label") == "B8, Shared yard" and tab.is_enabled("Undo")
  tab.click("Undo")
  expect tab.attribute(square("B8"), "aria-label") == "B8, Rough grass" and tab.is_disabled("Undo")
  expect tally(tab) == "2 of 28 households have company"
}

test "a reload keeps the move, and forgets how to undo it" {
  tab = open_tab("/")
  use(tab, "Home", ["N3"])
  expect not tab.is_disabled("Undo")
  tab.reload()
  expect tab.is_disabled("Undo") and tally(tab) == "5 of 8 households have company"
}

test "starting over can be undone" {
  tab = open_tab("/")
  use(tab, "Home", ["N3", "L9"])
  restart(tab)
  expect tally(tab) == "3 of 8 households have company"
  tab.click("Undo")
  expect tally(tab) == "7 of 8 households have company"
}

test "starting over can still be undone after a look at another chapter, in this tab or another" {
  (tab, other) = (open_tab("/"), open_tab("/"))
  use(tab, "Home", ["N3", "L9"])
  restart(tab)
  each(tab, other).click("2")
  tab.click("1")
  expect not tab.is_disabled("Undo")
  tab.click("Undo")
  expect tally(tab) == "7 of 8 households have company"
}

test "each chapter is kept through a reload, and Undo stays in its own" {
  tab = open_tab("/")
  use(tab, "Home", ["N3"])
  tab.click("2")
  expect tab.is_disabled("Undo")
  use(tab, "Gate", ["F3"])
  tab.reload()
  expect tally(tab) == "4 of 10 households have company"
  tab.click("1")
  expect tally(tab) == "5 of 8 households have company"
}

test "two tabs build on each other's work, and neither can undo the other's" {
  (one, other) = (open_tab("/"), open_tab("/"))
  use(one, "Home", ["N3"])
  use(other, "Home", ["L9"])
  expect tally(one) == "7 of 8 households have company" and one.is_disabled("Undo")
  other.click("2")
  use(other, "Gate", ["F3"])
  expect tally(one) == "7 of 8 households have company"
}

type Step = switch_chapter | build | undo | start_over
type Steps = List<(Bool, Step)> where it.size <= 10

// This builds yards in chapters 6 and 7, in two tabs. A game is known by its number of yards, and
// each tab has a diary of the games that it has had in each chapter.
test "a tab can undo its own moves for as long as the chapter is as it left it" (steps: Steps) {
  set_time_limit(120s)
  tabs = [open_tab("/"), open_tab("/")]
  for tab in tabs { tab.click("6") }
  var showing = [0, 0], yards = [0, 0]
  var diaries = List.filled(2, List.filled(2, List.filled(1, 0)))
  for (is_second, step) in steps {
    who = Int(is_second)
    (tab, open) = (tabs[who], copy showing[who])
    before = copy yards[open]
    var diary: List<Int> = if diaries[who][open].last() == before {
      diaries[who][open]
    } else {
      [before]
    }

    match step {
      :switch_chapter => {
        showing[who] = 1 - open
        tab.click("{7 - open}")
      }
      :build if before < 4 => {
        tab.press("y")
        tab.click(square(["B7", "C7", "E7", "F7"][before]))
        diary.push(before + 1)
      }
      :start_over if before > 0 => {
        restart(tab)
        diary.push(0)
      }
      :undo => {
        tab.press("ctrl+z")
        if diary.size > 1 { diary.truncate(diary.size - 1) }
      }
      else => {}
    }

    yards[open] = diary[diary.size - 1]
    if yards[open] != before { diaries[who][open] = diary }
    for i, shown in tabs {
      (now, own) = (yards[showing[i]], diaries[i][showing[i]])
      expect shown.count(css(".squares [aria-label$='7, Shared yard']")) == now
      expect shown.is_enabled("Undo") == (own.size > 1 and own.last() == now)
    }
  }
}
