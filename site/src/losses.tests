import test_tabs { BrowserTab, css, open_blank_tab, open_tab, wait }
import ./helpers { damage_save, replace_save, set_aside, tally, use }

with test_tabs

const some_lost = "Some of your saved progress couldn't be read."
const all_lost = "Your saved progress couldn't be read."
const first_afresh = "Chapter 1, “The first pot”, has started afresh."
const second_afresh = "Chapter 2, “Over the fence”, has started afresh."
const sixth_afresh = "Chapter 6, “The whole sefer”, has started afresh."
const unknown_afresh = "A neighborhood was lost, and the save doesn't show from which chapter."

// The × is the button that dismisses one.
fn notices(tab: BrowserTab) -> List<Text> {
  tab.texts(css(".toast")).map(text => text.replace("×", "").trim())
}

fn open_chapter(tab: BrowserTab, number: Str) { tab.click(css(".chapter-number", text: number)) }

test "a chapter that's lost is named, whichever is open, until the notice is dismissed" {
  tab = open_tab("/")
  tab.set_frame_rate(1)
  use(tab, "Home", ["N3", "L9", "D8"])
  open_chapter(tab, "2")
  use(tab, "Gate", ["F3"])
  open_chapter(tab, "1")
  _ = damage_save(tab, "Hirut", "Hiruth", is_heard: false)
  tab.reload()
  expect notices(tab) == ["{some_lost} {second_afresh}"]
  expect tab.is_visible("Nobody drinks alone") and tab.count(css("[aria-selected=true] .won")) == 1
  wait(5m)
  open_chapter(tab, "2")
  expect notices(tab) == ["{some_lost} {second_afresh}"]
    and tally(tab) == "2 of 10 households have company"
  tab.click("Dismiss")
  use(tab, "Gate", ["F3"])
  expect notices(tab) == []
  tab.reload()
  expect notices(tab) == [] and tally(tab) == "4 of 10 households have company"
}

// This has games of chapters 1 and 6, in that order, and a tick for the first.
const sound: Str = embed "rules/golden/first_release.json"

fn open_with(text: Str?) -> BrowserTab {
  tab = open_blank_tab()
  replace_save(tab, text)
  tab.visit("/")
  tab
}

test "there's no notice on a first visit, or for a sound save" {
  tab = open_with(each(none, some(sound)))
  expect notices(tab) == []
  open_chapter(tab, "7")
  use(tab, "Yard", ["G4"])
  use(open_tab("/"), "Yard", ["H4"])
  expect notices(tab) == []
  tab.reload()
  expect notices(tab) == []
}

// Each of these replaces some of the save's text.
table Damage    | from: Str                | to: Str             | told: [Str] {
  one_game      | "Hirut"                  | "Hiruth"            | [some_lost, sixth_afresh]
  both_games    | "Almaz"                  | "Almas"             | [some_lost, first_afresh, sixth_afresh]
  game_name     | `"chapter":"first_pot"`  | `"chapter":"first"` | [some_lost, unknown_afresh]
  list_name     | `"games"`                | `"gamez"`           | [some_lost, first_afresh, sixth_afresh]
  tick          | `["first_pot"]`          | `["first"]`         | [some_lost]
  list_of_ticks | `"won"`                  | `"one"`             | [some_lost]
  cut_short     | `],"won":["first_pot"]}` | ""                  | [all_lost, first_afresh, sixth_afresh]
  overwritten   | sound                    | "not a game"        | [all_lost]
}

type Arrival = on_load | from_another_tab | unheard_until_a_day | unheard_until_a_chapter

test "whatever the damage, and however it arrives, the player is told once and the text is kept" {
  damage = each(Damage.all)
  text = sound.replace(damage.from, damage.to)
  arrival = each(Arrival.all)
  tab = open_with(if arrival == :on_load { text } else { Text(sound) })
  replace_save(tab, text, is_heard: arrival == :from_another_tab)

  // A tab that's open takes nothing from a text that can't be read at all. It keeps its games, and
  // meets the damage only as it saves them again.
  is_spared = arrival != :on_load and damage.told[0] == all_lost
  if arrival == :unheard_until_a_day or is_spared { tab.click("Next day") }
  if arrival == :unheard_until_a_chapter { open_chapter(tab, "2") }
  expect notices(tab) == [if is_spared { all_lost } else { damage.told.join(" ") }]
  tab.click("Dismiss")
  open_chapter(tab, "3")
  tab.click("Next day")
  expect notices(tab) == [] and set_aside(tab) == text
  if is_spared {
    tab.reload()
    open_chapter(tab, "1")
    expect tally(tab) == "8 of 8 households have company"
  }
}

test "the same damage is told again if it comes back" {
  damaged = sound.replace("Hirut", "Hiruth")
  tab = open_with(damaged)
  tab.click("Dismiss")
  use(tab, "Yard", ["B7"])
  replace_save(tab, damaged)
  expect notices(tab) == ["{some_lost} {sixth_afresh}"]
}
