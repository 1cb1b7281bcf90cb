import test_tabs { BrowserTab, css, open_tab, wait }
import ./helpers {
  caption, is_in_window, open_phone, phone_size, replace_save, restart, saved, settle,
  settle_unheard, square, squares_with, tally, use,
}

with test_tabs

fn double_tap(tab: BrowserTab, name: Str) {
  tab.tap(square(name))
  wait(150ms)
  tab.tap(square(name))
  wait(1s)
}

// The wait keeps the next tap from making a double one.
fn tap(tab: BrowserTab, name: Str) {
  tab.tap(square(name))
  wait(1s)
}

fn buttons(tab: BrowserTab) -> List<Text> { tab.texts(css(".caption-row button")) }

fn is_zoomed(tab: BrowserTab) -> Bool {
  tab.bounding_box(css(".map")).width > tab.bounding_box(css(".frame")).width + 1.0
}

test "a double tap zooms, and builds nothing" {
  tab = open_phone()
  double_tap(tab, "N3")
  expect is_zoomed(tab) and tab.attribute(square("N3"), "aria-label") == "N3, Empty plot"
  expect tally(tab) == "3 of 8 households have company" and tab.is_disabled("Undo")
  expect caption(tab) == "Choose where Selam will live." and buttons(tab) == []
}

test "a tap previews, and the button makes the move" {
  tab = open_phone()
  tap(tab, "N3")
  expect caption(tab) == "Selam would join Tigist for coffee in the morning."
  expect squares_with(tab, "to-be-built") == ["N3"] and squares_with(tab, "near") == ["L2"]
  expect squares_with(tab, "alone") == ["J8"]
  expect tally(tab) == "3 of 8 households have company"
  tab.tap("Build here")
  expect tab.attribute(square("N3"), "aria-label") == "N3, Selam's home"
  expect tally(tab) == "5 of 8 households have company" and buttons(tab) == []
  tab.tap("Undo")
  expect tally(tab) == "3 of 8 households have company" and tab.is_disabled("Undo")
}

test "another newcomer is previewed on the same square, and is the one who moves in" {
  tab = open_phone()
  tap(tab, "N3")
  tab.tap("Find a home for Chaltu")
  expect caption(tab) == "Chaltu would drink alone here. Kebede has time, but is 16 minutes away."
  tab.tap("Build here")
  expect tab.attribute(square("N3"), "aria-label") == "N3, Chaltu's home"
  expect tab.texts(css(".newcomers strong")) == ["Selam", "Genet"]
  expect tally(tab) == "3 of 8 households have company"
}

test "there's a button only for a move that's allowed" {
  tab = open_phone()
  tab.tap("2")
  tab.tap("Gate")
  tap(tab, "B1")
  expect buttons(tab) == []
  tap(tab, "F3")
  tab.tap("Build here")
  expect tab.texts(css(".circle"))[0] == "Noon Bekele hosts today Then Hirut"
  expect tally(tab) == "4 of 10 households have company"
  expect tab.attribute("Gate", "aria-description") == "1 left"
  tab.tap("Take back")
  tap(tab, "F3")
  expect caption(tab) == "That would leave Bekele and Hirut too far apart, and split their circle."
  expect buttons(tab) == []
}

test "another tool is previewed on the same square, and Take back has its own button" {
  tab = open_phone()
  tab.tap("7")
  tap(tab, "G4")
  tab.tap("Gate")
  expect caption(tab) == "Rough grass: 3 minutes to cross." and buttons(tab) == []
  tab.tap("Yard")
  tab.tap("Build here")
  expect tab.attribute(square("G4"), "aria-label") == "G4, Shared yard"
  tap(tab, "G4")
  tab.tap("Take back")
  expect caption(tab) == "You would have this yard to use again."
  tab.tap("Take it back")
  expect tab.attribute(square("G4"), "aria-label") == "G4, Rough grass" and buttons(tab) == []
}

test "a tapped home shows its walks while a gate is chosen for it, until it's tapped twice" {
  set_time_limit(120s)
  tab = open_phone()
  tab.tap("2")
  tab.tap("Gate")
  tap(tab, "C3")
  expect caption(tab).starts_with("Bekele: ") and squares_with(tab, "near") == ["E5"]
  tap(tab, "F3")
  expect squares_with(tab, "featured") == ["C3"] and squares_with(tab, "near") == ["I3", "E5", "G5"]
  tap(tab, "C3")
  expect squares_with(tab, "featured") == ["C3"] and buttons(tab) == []
  tap(tab, "C3")
  expect squares_with(tab, "featured") == [] and caption(tab).starts_with("Choose a piece")
}

test "the choice is dropped by Undo, Redo, Start over, another chapter or a card, and not by a day" {
  tab = open_phone()
  tab.tap("7")
  use(tab, "Home", ["C3", "D3"])
  tab.tap("Undo")

  // The mouse has been left on D3, and mustn't take the preview from the tap.
  tap(tab, "G4")
  tab.tap("Next day")
  expect buttons(tab) == ["Build here"] and tab.count(css(".squares .chosen")) == 1
  control = each("Undo", "Redo", "Start over", "6", css(".lonely button"))
  if control == "Start over" { restart(tab) } else { tab.tap(control) }
  expect buttons(tab) == [] and tab.count(css(".squares .chosen")) == 0
}

test "the button goes while a mouse previews another square, and the mouse still builds" {
  tab = open_phone()
  tap(tab, "N3")
  tab.hover(square("D8"))
  expect squares_with(tab, "to-be-built") == ["D8"] and buttons(tab) == []
  tab.hover(css("h1"))
  expect caption(tab) == "Selam would join Tigist for coffee in the morning."
  expect buttons(tab) == ["Build here"]
  tab.click(square("D8"))
  expect tab.attribute(square("D8"), "aria-label") == "D8, Selam's home" and buttons(tab) == []
}

test "the preview and its button follow another tab's move" {
  tab = open_phone()
  tap(tab, "L9")
  use(open_tab("/"), "Home", ["N3"])
  expect caption(tab) == "Chaltu would join Kebede for coffee in the evening."
  tab.tap("Build here")
  expect tab.attribute(square("L9"), "aria-label") == "L9, Chaltu's home"
}

test "a tab that missed a save drops its choice, and says why" {
  tab = open_phone()
  tap(tab, "L9")
  settle_unheard(tab, ["N3"])
  tab.tap(each("Build here", "Next day"))
  expect caption(tab) == "This chapter has changed in another tab. Have a look, and try again."
  expect tab.attribute(square("L9"), "aria-label") == "L9, Empty plot" and buttons(tab) == []
}

// Taps a square, and expects it, its preview and the button to be in the window and clear of each
// other. The map mustn't move, or the second of two taps could land on the button.
fn expect_all_in_view(tab: BrowserTab, name: Str) {
  before = tab.bounding_box(css(".frame"))
  tap(tab, name)
  frame = tab.bounding_box(css(".frame"))
  boxes = tab.bounding_boxes(css(".squares .chosen, .caption, .caption-row button"))
  expect frame == before and boxes.size == 3
  expect not frame.overlaps(boxes[1]) and not frame.overlaps(boxes[2])
  for box in boxes { expect is_in_window(box, phone_size) }
}

test "in every chapter, the chosen square, its preview and its button fit the phone's first screen" {
  tab = open_phone()
  (chapter, name) =
    each(("1", "L9"), ("2", "K3"), ("3", "B3"), ("4", "B8"), ("5", "M9"), ("6", "E1"), ("7", "B1"))
  tab.tap(chapter)
  expect_all_in_view(tab, name)
}

test "so does a preview that names four members and gives a reason" {
  set_time_limit(120s)
  tab = open_phone()
  tab.tap("7")
  for (name, plot) in [
    ("Almaz", "E7"), ("Tolosa", "F7"), ("Meron", "G7"), ("Emebet", "G5"),
    ("Kebede", "J5"), ("Chaltu", "J7"), ("Samuel", "I7"), ("Tesfaye", "I5"),
  ] {
    settle(tab, name, plot)
  }

  tab.tap("Find a home for Ayelech")

  // There's least room at the top of the page.
  tab.scroll_by(css(".caption"), 0.0, -2000.0)
  wait(1s)
  expect tab.bounding_box(css(".masthead")).y == 0.0
  expect_all_in_view(tab, "H5")
  expect caption(tab)
    == "Ayelech would join Almaz, Tolosa, Meron and Emebet for coffee in the "
      + "afternoon. Almaz's is the oldest of the circles that tie for smallest."
}

const before_seasons: Str = embed "rules/golden/before_seasons.json"

test "a save from before the seasons opens on a phone, where they fit the first screen too" {
  set_time_limit(120s)
  tab = open_phone()
  replace_save(tab, before_seasons, is_heard: false)
  tab.reload()
  expect tab.count(css(".toast")) == 0 and tally(tab) == "2 of 28 households have company"
  expect tab.attribute(square("H4"), "aria-label") == "H4, Dawit's home"
  for number in 1..=10 {
    tab.tap(css("[role=tab]:nth-child({number})"))
    expect tab.is_visible("Chapter {number}") and not tab.overflows_horizontally(css("html"))
    expect tab.count(css(".ribbon, [aria-selected=true] .won")) == if number == 1 { 2 } else { 0 }
    if number >= 9 { tab.tap("Yard") }
    if number >= 8 { expect_all_in_view(tab, ["D7", "F4", "A2"][number - 8]) }
  }
}

test "a season's day can be played and ended by touch, and a closed one offers no button" {
  set_time_limit(120s)
  tab = open_phone()
  tab.tap("8")
  tap(tab, "D4")
  tab.tap("Build here")
  tab.tap("Gate")
  tap(tab, "E8")
  tab.tap("End day")
  expect caption(tab) == "It's day 2. Yonas arrives." and buttons(tab) == []
  expect tab.texts(css(".standings dd")) == ["2", "3"]
  for _ in 0..6 { tab.tap("End day") }
  tap(tab, "E8")
  expect caption(tab).starts_with("The season is over.") and buttons(tab) == []
}

type Gesture = tap | double_tap | slow_taps | long_press | slip | drag | pinch | interrupted

fn make(tab: BrowserTab, gesture: Gesture, name: Str) {
  target = square(name)
  match gesture {
    :tap => tab.tap(target)
    :double_tap => double_tap(tab, name)
    :slow_taps => for _ in 0..3 {
      tab.tap(target)
      wait(500ms)
    }
    else => {
      tab.finger_down(target, 12.0, 12.0)
      match gesture {
        :long_press => wait(1s)
        :slip => tab.finger_move(target, 16.0, 12.0)
        :drag => tab.finger_move(target, 72.0, 12.0)
        :pinch => {
          tab.finger_down(target, 18.0, 18.0, finger: 2)
          tab.finger_move(target, 72.0, 40.0, finger: 2)
          tab.finger_up(finger: 2)
        }
        else => return tab.cancel_touch()
      }

      tab.finger_up()
    }
  }

  wait(1s)
}

test "a double tap, a drag or a pinch leaves the chosen square and the pinned home as they were" {
  tab = open_phone()
  tab.tap("2")
  tab.tap("Gate")
  tap(tab, "C3")
  tap(tab, "F3")
  gesture = each(Gesture.double_tap, Gesture.drag, Gesture.pinch)
  make(tab, gesture, each("D6", "E5"))
  expect is_zoomed(tab) == (gesture != :drag) and squares_with(tab, "featured") == ["C3"]
  expect caption(tab) == "Hirut would join Bekele for coffee at noon."
  tab.tap("Build here")
  expect tab.attribute(square("F3"), "aria-label") == "F3, Gate"
}

test "no touch on the map changes the game, with any tool and at any zoom" {
  set_time_limit(120s)
  tab = open_phone()
  tab.click("7")
  use(tab, "Yard", ["G4"])
  before = saved(tab)
  gesture = each(Gesture.all)
  for (tool, name) in [
    ("Home", "H4"), ("Gate", "F4"), ("Yard", "H4"), ("Tree", "H4"), ("Take back", "G4"),
  ] {
    for starts_zoomed in [false, true] {
      tab.tap(tool)
      tab.press_in("Map", "0")
      if starts_zoomed { tab.tap("Zoom in") }
      wait(1s)
      make(tab, gesture, name)
      expect saved(tab) == before
    }

    // A mouse shows that there was a move to make there.
    tab.press_in("Map", "0")
    wait(1s)
    tab.click(square(name))
    expect saved(tab) != before
    tab.click("Undo")
  }
}
