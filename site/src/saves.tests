// Saves that are damaged, that are older than the page, or that a tab has missed.
import test_tabs { BrowserTab, css, open_blank_tab, open_tab, wait }
import ./helpers {
  caption, choose, circles, damage_save, hosts, pages, replace_save, restart, saved, set_aside,
  settle_unheard, square, tally, use,
}

with test_tabs

const some_lost = "Some of your saved progress couldn't be read."
const all_lost = "Your saved progress couldn't be read."
const first_afresh = "Chapter 1, “The first pot”, has started afresh."
const second_afresh = "Chapter 2, “Over the fence”, has started afresh."
const sixth_afresh = "Chapter 6, “The whole sefer”, has started afresh."
const unknown_afresh = "A neighborhood was lost, and the save doesn't show from which chapter."

// The × is the button that dismisses one.
fn notices(tab: BrowserTab) -> List<Text> {
  tab.texts(css(".toast")).map(text => text.replace("×", "").trim())
}

fn open_chapter(tab: BrowserTab, number: Str) { tab.click(css(".chapter-number", text: number)) }

test "a chapter that's lost is named, whichever is open, until the notice is dismissed" {
  tab = open_tab("/")
  tab.set_frame_rate(1)
  use(tab, "Home", ["N3", "L9", "D8"])
  open_chapter(tab, "2")
  use(tab, "Gate", ["F3"])
  open_chapter(tab, "1")
  _ = damage_save(tab, "Hirut", "Hiruth", is_heard: false)
  tab.reload()
  expect notices(tab) == ["{some_lost} {second_afresh}"]
  expect tab.is_visible("Nobody drinks alone") and tab.count(css("[aria-selected=true] .won")) == 1
  wait(5m)
  open_chapter(tab, "2")
  expect notices(tab) == ["{some_lost} {second_afresh}"]
    and tally(tab) == "2 of 10 households have company"
  tab.click("Dismiss")
  use(tab, "Gate", ["F3"])
  expect notices(tab) == []
  tab.reload()
  expect notices(tab) == [] and tally(tab) == "4 of 10 households have company"
}

// This has games of chapters 1 and 6, in that order, and a tick for the first.
const sound: Str = embed "rules/golden/first_release.json"

fn open_with(text: Str?) -> BrowserTab {
  tab = open_blank_tab()
  replace_save(tab, text)
  tab.visit("/")
  tab
}

test "there's no notice on a first visit, or for a sound save" {
  tab = open_with(each(none, some(sound)))
  expect notices(tab) == []
  open_chapter(tab, "7")
  use(tab, "Yard", ["G4"])
  use(open_tab("/"), "Yard", ["H4"])
  expect notices(tab) == []
  tab.reload()
  expect notices(tab) == []
}

// Each of these replaces some of the save's text.
table Damage    | from: Str                | to: Str             | told: [Str] {
  one_game      | "Hirut"                  | "Hiruth"            | [some_lost, sixth_afresh]
  both_games    | "Almaz"                  | "Almas"             | [some_lost, first_afresh, sixth_afresh]
  game_name     | `"chapter":"first_pot"`  | `"chapter":"first"` | [some_lost, unknown_afresh]
  list_name     | `"games"`                | `"gamez"`           | [some_lost, first_afresh, sixth_afresh]
  tick          | `["first_pot"]`          | `["first"]`         | [some_lost]
  list_of_ticks | `"won"`                  | `"one"`             | [some_lost]
  cut_short     | `],"won":["first_pot"]}` | ""                  | [all_lost, first_afresh, sixth_afresh]
  overwritten   | sound                    | "not a game"        | [all_lost]
}

type Arrival = on_load | from_another_tab | unheard_until_a_day | unheard_until_a_chapter

test "whatever the damage, and however it arrives, the player is told once and the text is kept" {
  damage = each(Damage.all)
  text = sound.replace(damage.from, damage.to)
  arrival = each(Arrival.all)
  tab = open_with(if arrival == :on_load { text } else { Text(sound) })
  replace_save(tab, text, is_heard: arrival == :from_another_tab)

  // A tab that's open takes nothing from a text that can't be read at all. It keeps its games, and
  // meets the damage only as it saves them again.
  is_spared = arrival != :on_load and damage.told[0] == all_lost
  if arrival == :unheard_until_a_day or is_spared { tab.click("Next day") }
  if arrival == :unheard_until_a_chapter { open_chapter(tab, "2") }
  expect notices(tab) == [if is_spared { all_lost } else { damage.told.join(" ") }]
  tab.click("Dismiss")
  open_chapter(tab, "3")
  tab.click("Next day")
  expect notices(tab) == [] and set_aside(tab) == text
  if is_spared {
    tab.reload()
    open_chapter(tab, "1")
    expect tally(tab) == "8 of 8 households have company"
  }
}

test "the same damage is told again if it comes back" {
  damaged = sound.replace("Hirut", "Hiruth")
  tab = open_with(damaged)
  tab.click("Dismiss")
  use(tab, "Yard", ["B7"])
  replace_save(tab, damaged)
  expect notices(tab) == ["{some_lost} {sixth_afresh}"]
}

test "the game goes on if it can't be read, or can't be saved" {
  tab = open_tab("/")
  replace_save(tab, "not a game")
  tab.reload()
  tab.set_storage_full(true)
  use(tab, "Home", ["N3", "L9"])
  expect tally(tab) == "7 of 8 households have company"
}

test "a save whose fences have all become gates isn't loaded, and its text is kept" {
  tab = open_tab("/")
  tab.click("2")
  use(tab, "Gate", ["F3"])
  forged = damage_save(tab, `"fence"`, `"gate"`)
  tab.reload()
  tab.click("1")
  tab.click("2")
  expect tab.texts(css(".tool .count")) == ["2", "2"]
  expect tally(tab) == "2 of 10 households have company"
  expect set_aside(tab) == forged
}

test "a chapter whose save can't be read costs no other chapter, and no tick" {
  tab = open_tab("/")
  use(tab, "Home", ["N3", "L9", "D8"])
  tab.click("2")
  use(tab, "Gate", ["F3"])

  // Hirut isn't in the first chapter. This is what respelling her name in the cast would do.
  respelled = damage_save(tab, "Hirut", "Hiruth")
  tab.reload()
  expect tab.count(css(".won")) == 1 and tally(tab) == "2 of 10 households have company"
  use(tab, "Gate", ["D6"])
  expect set_aside(tab) == respelled
  tab.reload()
  tab.click(css("[role=tab]:first-child"))
  expect tally(tab) == "8 of 8 households have company"
}

const before_choices: Str = embed "rules/golden/before_choices.json"

test "a season that was saved before hosts could be chosen goes on, and is won" {
  tab = open_tab("/")
  replace_save(tab, before_choices, is_heard: false)
  tab.reload()
  expect tab.count(css(".toast")) == 0 and tab.count(css("[role=tab]:first-child .won")) == 1
  expect circles(tab)[0] == "Morning Tigist hosts today Then Hana and Selam"
  diary = pages(tab)
  choose(tab, "Hana")
  expect circles(tab)[0] == "Morning Hana hosts today Then Tigist and Selam"
  expect diary.size == 5 and pages(tab) == diary
  tab.click("End day")
  expect hosts(tab) == ["Tigist", "Yonas", "Tesfaye", "Hirut"]
  tab.click("End day")
  expect tab.is_visible("Nobody drinks alone") and pages(tab)[..5] == diary
}

test "a tab that missed a save doesn't erase it by passing a day" {
  tab = open_tab("/")
  settle_unheard(tab, ["N3", "L9"])
  tab.click("Next day")
  tab.reload()
  expect tally(tab) == "7 of 8 households have company"
}

test "whatever is pressed in a tab that missed a save, it catches up and says so" {
  tab = open_tab("/")
  use(tab, "Home", ["N3", "D8"])
  tab.click("Undo")
  settle_unheard(tab, ["L9"])
  newest = saved(tab)
  control = each(square("D8"), "Undo", "Redo", "Start over", "Next day")
  if control == "Start over" { restart(tab) } else { tab.click(control) }
  expect saved(tab) == newest
  expect tally(tab) == "7 of 8 households have company" and tab.is_disabled("Undo")
  expect caption(tab) == "This chapter has changed in another tab. Have a look, and try again."
  tab.click(square("D8"))
  expect tally(tab) == "8 of 8 households have company"
}
