import test_tabs { css, open_tab }
import ./helpers {
  caption, damage_save, replace_save, restart, saved, set_aside, settle, settle_unheard, square,
  squares_with, tally, use, win_open_land,
}

with test_tabs

test "the first newcomer moves in with one click, and the next is up" {
  tab = open_tab("/")
  expect caption(tab) == "Choose where Selam will live."
  tab.click(square("N3"))
  expect caption(tab) == "Selam will join Tigist for coffee in the morning."
  expect tally(tab) == "5 of 8 households have company"
  expect tab.texts(css(".newcomers strong")) == ["Chaltu", "Genet"]
  expect tab.texts(css(".newcomers [aria-pressed=true] strong")) == ["Chaltu"]
  expect squares_with(tab, "hosting") == ["L2", "C3"]
}

test "newcomers can move in out of order" {
  tab = open_tab("/")
  settle(tab, "Genet", "D8")
  expect caption(tab) == "Genet will join Almaz, Mulu and Yonas for coffee in the afternoon."
  expect tab.texts(css(".circle small")) == ["Then Mulu, Yonas and Genet"]
}

test "a newcomer who's put too far away is told why, and can be moved" {
  tab = open_tab("/")
  settle(tab, "Chaltu", "N3")
  expect caption(tab) == "Chaltu will drink alone here. Kebede has time, but is 16 minutes away."
  use(tab, "Take back", ["N3"])
  expect caption(tab) == "Chaltu will wait for another home."
  expect tab.texts(css(".newcomers strong")) == ["Selam", "Chaltu", "Genet"]
}

test "a newcomer who has company can't be taken back" {
  tab = open_tab("/")
  use(tab, "Home", ["N3"])
  use(tab, "Take back", ["N3"])
  expect tab.texts(css(".caption.refusal")) == ["Selam has a circle now, and wants to stay."]
  expect tally(tab) == "5 of 8 households have company"
}

test "the page says who joins when one gate suits two, and why the other is still alone" {
  tab = open_tab("/")
  tab.click("7")
  for (name, plot) in [("Kedir", "D1"), ("Bekele", "C3"), ("Kebede", "E3")] {
    settle(tab, name, plot)
  }

  use(tab, "Gate", ["D2"])
  expect caption(tab) == "Kebede will join Kedir for coffee in the evening."
  expect tab.texts(css(".lonely strong")) == ["Bekele"]
  expect tab.texts(css(".lonely small")) == ["Needs a neighbor who can meet at noon."]
}

test "a gate brings two neighbors together, and then can't be taken from them" {
  tab = open_tab("/")
  tab.click("2")
  use(tab, "Gate", ["F3"])
  expect caption(tab) == "Hirut will join Bekele for coffee at noon."
  use(tab, "Take back", ["F3"])
  expect caption(tab) == "That would leave Bekele and Hirut too far apart, and split their circle."
  expect tab.texts(css(".tool .count")) == ["2", "1"]
}

test "yards shorten a walk, run out, and can be taken back" {
  tab = open_tab("/")
  tab.click("3")
  use(tab, "Yard", ["G4"])
  expect caption(tab) == "Tigist and Dawit will be 13 minutes apart, which is still too far."
  use(tab, "Yard", ["B1"])
  expect caption(tab) == "This yard will not bring anyone together yet."
  use(tab, "Yard", ["C1", "D1"])
  expect caption(tab) == "You have no yards left. Take one back to use it here."
  use(tab, "Take back", ["B1"])
  expect caption(tab) == "You will have this yard to use again."
  expect tab.texts(css(".tool .count")) == ["1", "1"]
}

test "a mistake is explained, and costs nothing" {
  tab = open_tab("/")
  tab.click("6")
  for (tool, name, reason) in [
    ("Home", "E2", "A home needs an empty plot. Look for the pegs and string."),
    ("Gate", "E2", "A gate goes in a fence."),
    ("Tree", "I1", "A tree goes on rough grass."),
    ("Take back", "G1", "You can take back only what you've built."),
  ] {
    use(tab, tool, [name])
    expect tab.texts(css(".caption.refusal")) == [reason]
  }

  expect tab.texts(css(".tool .count")) == ["6", "2", "4", "2"]
  tab.click("7")
  use(tab, "Home", ["A6"])
  expect tab.texts(css(".caption.refusal")) == ["A home needs a square of rough grass."]
}

test "clicking twice builds once" {
  tab = open_tab("/")
  tab.click("4")
  use(tab, "Tree", ["J4", "J4"])
  expect tab.texts(css(".tool .count")) == ["2", "2"]
}

test "a chapter offers only its own tools" {
  tab = open_tab("/")
  expect tab.texts(css(".tool-name")) == ["Home", "Take back"]
  tab.click("7")
  expect tab.texts(css(".tool-name")) == ["Home", "Gate", "Yard", "Tree", "Take back"]
  expect tab.texts(css(".tool .count")) == ["28"]
}

test "the arrow keys move over the map, stop at its edge, and Enter builds" {
  tab = open_tab("/")
  tab.focus(square("M2"))
  for key in ["right", "right", "down"] { tab.press(key) }
  expect tab.is_focused(square("N3")) and tab.count(css(".squares [tabindex='0']")) == 1
  tab.press("enter")
  expect tab.attribute(square("N3"), "aria-label") == "N3, Selam's home"
  for key in ["left", "up", "up", "up"] { tab.press(key) }
  expect tab.is_focused(square("M1"))
}

test "Undo and Redo step through the moves, and skip a refused one" {
  tab = open_tab("/")
  expect tab.is_disabled("Undo") and tab.is_disabled("Redo") and tab.is_disabled("Start over")
  use(tab, "Home", ["N3", "A1", "L9"])
  expect tally(tab) == "7 of 8 households have company"
  tab.click("Undo")
  tab.click("Undo")
  expect tally(tab) == "3 of 8 households have company" and tab.is_disabled("Undo")
  tab.click("Redo")
  expect tally(tab) == "5 of 8 households have company"
}

test "Undo winds the calendar back with the move, and Redo winds it on again" {
  tab = open_tab("/")
  tab.click("Next day")
  use(tab, "Home", ["D8"])
  tab.click("Next day")
  tab.click("Undo")
  expect tab.is_visible("Day 2") and squares_with(tab, "hosting") == ["F3"]
  expect tab.is_disabled("Undo")
  tab.click("Redo")
  expect tab.is_visible("Day 3") and squares_with(tab, "hosting") == ["C5"]
}

test "Undo goes back 200 steps, and no further" {
  set_time_limit(120s)
  tab = open_tab("/")
  tab.click("7")
  settle(tab, "Tigist", "G4")
  settle(tab, "Dawit", "H4")
  for _ in 0..100 {
    for tool_key in ["y", "b"] {
      tab.press(tool_key)
      tab.click(square("B8"))
    }
  }

  for _ in 0..199 { tab.press("ctrl+z") }
  expect tab.attribute(square("B8"), "aria-label") == "B8, Shared yard" and tab.is_enabled("Undo")
  tab.click("Undo")
  expect tab.attribute(square("B8"), "aria-label") == "B8, Rough grass" and tab.is_disabled("Undo")
  expect tally(tab) == "2 of 28 households have company"
}

test "a reload keeps the move, and forgets how to undo it" {
  tab = open_tab("/")
  use(tab, "Home", ["N3"])
  expect not tab.is_disabled("Undo")
  tab.reload()
  expect tab.is_disabled("Undo") and tally(tab) == "5 of 8 households have company"
}

test "Start over asks first, and only a yes clears the chapter" {
  tab = open_tab("/")
  tab.click("7")
  use(tab, "Home", ["G4", "H4"])
  tab.click("Start over")
  expect tab.has_text(css("dialog"), "Start over in chapter 7, “A sefer of your own”?")
  expect tab.texts(css("dialog button")) == ["Keep playing", "Start over"]
  expect tab.is_focused("Keep playing")
  tab.press(each("escape", "enter"))
  expect tab.count(css("dialog")) == 0 and tally(tab) == "2 of 28 households have company"
  tab.reload()
  expect tally(tab) == "2 of 28 households have company"
  restart(tab)
  expect tally(tab) == "0 of 28 households have company"
  tab.click("Undo")
  expect tally(tab) == "2 of 28 households have company"
}

test "Redo says so when it starts a chapter over again" {
  tab = open_tab("/")
  use(tab, "Home", ["N3"])
  restart(tab)
  for control in ["Undo", "Undo", "Redo"] { tab.click(control) }
  expect caption(tab) == "Choose where Chaltu will live."
  tab.click("Redo")
  expect caption(tab).starts_with("The chapter starts over.")
}

test "starting over can be undone" {
  tab = open_tab("/")
  use(tab, "Home", ["N3", "L9"])
  restart(tab)
  expect tally(tab) == "3 of 8 households have company"
  tab.click("Undo")
  expect tally(tab) == "7 of 8 households have company"
}

test "starting over can still be undone after a look at another chapter, in this tab or another" {
  (tab, other) = (open_tab("/"), open_tab("/"))
  use(tab, "Home", ["N3", "L9"])
  restart(tab)
  each(tab, other).click("2")
  tab.click("1")
  expect not tab.is_disabled("Undo")
  tab.click("Undo")
  expect tally(tab) == "7 of 8 households have company"
}

test "each chapter is kept through a reload, and Undo stays in its own" {
  tab = open_tab("/")
  use(tab, "Home", ["N3"])
  tab.click("2")
  expect tab.is_disabled("Undo")
  use(tab, "Gate", ["F3"])
  tab.reload()
  expect tally(tab) == "4 of 10 households have company"
  tab.click("1")
  expect tally(tab) == "5 of 8 households have company"
}

test "two tabs build on each other's work, and neither can undo the other's" {
  (one, other) = (open_tab("/"), open_tab("/"))
  use(one, "Home", ["N3"])
  use(other, "Home", ["L9"])
  expect tally(one) == "7 of 8 households have company" and one.is_disabled("Undo")
  other.click("2")
  use(other, "Gate", ["F3"])
  expect tally(one) == "7 of 8 households have company"
}

type Step = switch_chapter | build | undo | start_over
type Steps = List<(Bool, Step)> where it.size <= 10

// This builds yards in chapters 6 and 7, in two tabs. A game is known by its number of yards, and
// each tab has a diary of the games that it has had in each chapter.
test "a tab can undo its own moves for as long as the chapter is as it left it" (steps: Steps) {
  set_time_limit(120s)
  tabs = [open_tab("/"), open_tab("/")]
  for tab in tabs { tab.click("6") }
  var showing = [0, 0], yards = [0, 0]
  var diaries = List.filled(2, List.filled(2, List.filled(1, 0)))
  for (is_second, step) in steps {
    who = Int(is_second)
    (tab, open) = (tabs[who], copy showing[who])
    before = copy yards[open]
    var diary: List<Int> = if diaries[who][open].last() == before {
      diaries[who][open]
    } else {
      [before]
    }

    match step {
      :switch_chapter => {
        showing[who] = 1 - open
        tab.click("{7 - open}")
      }
      :build if before < 4 => {
        tab.press("y")
        tab.click(square(["B7", "C7", "E7", "F7"][before]))
        diary.push(before + 1)
      }
      :start_over if before > 0 => {
        restart(tab)
        diary.push(0)
      }
      :undo => {
        tab.press("ctrl+z")
        if diary.size > 1 { diary.truncate(diary.size - 1) }
      }
      else => {}
    }

    yards[open] = diary[diary.size - 1]
    if yards[open] != before { diaries[who][open] = diary }
    for i, shown in tabs {
      (now, own) = (yards[showing[i]], diaries[i][showing[i]])
      expect shown.count(css(".squares [aria-label$='7, Shared yard']")) == now
      expect shown.is_enabled("Undo") == (own.size > 1 and own.last() == now)
    }
  }
}

test "a tab that missed a save doesn't erase it by passing a day" {
  tab = open_tab("/")
  settle_unheard(tab, ["N3", "L9"])
  tab.click("Next day")
  tab.reload()
  expect tally(tab) == "7 of 8 households have company"
}

test "whatever is pressed in a tab that missed a save, it catches up and says so" {
  tab = open_tab("/")
  use(tab, "Home", ["N3", "D8"])
  tab.click("Undo")
  settle_unheard(tab, ["L9"])
  newest = saved(tab)
  control = each(square("D8"), "Undo", "Redo", "Start over", "Next day")
  if control == "Start over" { restart(tab) } else { tab.click(control) }
  expect saved(tab) == newest
  expect tally(tab) == "7 of 8 households have company" and tab.is_disabled("Undo")
  expect caption(tab) == "This chapter has changed in another tab. Have a look, and try again."
  tab.click(square("D8"))
  expect tally(tab) == "8 of 8 households have company"
}

test "the game goes on if it can't be read, or can't be saved" {
  tab = open_tab("/")
  replace_save(tab, "not a game")
  tab.reload()
  tab.set_storage_full(true)
  use(tab, "Home", ["N3", "L9"])
  expect tally(tab) == "7 of 8 households have company"
}

test "a save whose fences have all become gates isn't loaded, and its text is kept" {
  tab = open_tab("/")
  tab.click("2")
  use(tab, "Gate", ["F3"])
  forged = damage_save(tab, `"fence"`, `"gate"`)
  tab.reload()
  tab.click("1")
  tab.click("2")
  expect tab.texts(css(".tool .count")) == ["2", "2"]
  expect tally(tab) == "2 of 10 households have company"
  expect set_aside(tab) == forged
}

test "a chapter whose save can't be read costs no other chapter, and no tick" {
  tab = open_tab("/")
  use(tab, "Home", ["N3", "L9", "D8"])
  tab.click("2")
  use(tab, "Gate", ["F3"])

  // Hirut isn't in the first chapter. This is what respelling her name in the cast would do.
  respelled = damage_save(tab, "Hirut", "Hiruth")
  tab.reload()
  expect tab.count(css(".won")) == 1 and tally(tab) == "2 of 10 households have company"
  use(tab, "Gate", ["D6"])
  expect set_aside(tab) == respelled
  tab.reload()
  tab.click(css("[role=tab]:first-child"))
  expect tally(tab) == "8 of 8 households have company"
}

test "the open land holds everyone, and goes on through a day" {
  set_time_limit(120s)
  tab = open_tab("/")
  win_open_land(tab)
  expect tally(tab) == "28 of 28 households have company"
  expect tab.is_visible("Nobody drinks alone") and tab.is_visible("Next chapter")
  tab.click("Next day")
  tab.reload()
  expect tab.count(css(".map .house")) == 28 and tab.is_visible("Day 2")
}
