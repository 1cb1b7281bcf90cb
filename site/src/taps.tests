import test_tabs { BrowserTab, css, open_blank_tab, wait }
import ./helpers { square, tally, use }

with test_tabs

fn open_phone() -> BrowserTab {
  tab = open_blank_tab()
  tab.add_touch_screen()
  tab.resize(360, 740)
  tab.visit("/")
  tab.set_frame_rate(4)
  tab
}

fn double_tap(tab: BrowserTab, name: Str) {
  tab.tap(square(name))
  wait(150ms)
  tab.tap(square(name))
  wait(1s)
}

fn is_zoomed(tab: BrowserTab) -> Bool {
  tab.bounding_box(css(".map")).width > tab.bounding_box(css(".frame")).width + 1.0
}

test "a double tap zooms, and builds nothing" {
  tab = open_phone()
  double_tap(tab, "N3")
  expect is_zoomed(tab) and tab.attribute(square("N3"), "aria-label") == "N3, Empty plot"
  expect tally(tab) == "3 of 8 households have company" and tab.is_disabled("Undo")
}

type Gesture = tap | double_tap | slow_taps | long_press | slip | drag | pinch | interrupted

fn make(tab: BrowserTab, gesture: Gesture, name: Str) {
  target = square(name)
  match gesture {
    :tap => tab.tap(target)
    :double_tap => double_tap(tab, name)
    :slow_taps => for _ in 0..3 {
      tab.tap(target)
      wait(500ms)
    }
    else => {
      tab.finger_down(target, 12.0, 12.0)
      match gesture {
        :long_press => wait(1s)
        :slip => tab.finger_move(target, 16.0, 12.0)
        :drag => tab.finger_move(target, 72.0, 12.0)
        :pinch => {
          tab.finger_down(target, 18.0, 18.0, finger: 2)
          tab.finger_move(target, 72.0, 40.0, finger: 2)
          tab.finger_up(finger: 2)
        }
        else => return tab.cancel_touch()
      }

      tab.finger_up()
    }
  }

  wait(1s)
}

test "no touch on the map changes the game, with any tool and at any zoom" {
  set_time_limit(120s)
  tab = open_phone()
  tab.click("7")
  use(tab, "Yard", ["G4"])
  before = tab.stored(:local, "coffee")
  gesture = each(Gesture.all)
  for (tool, name) in [
    ("Home", "H4"), ("Gate", "F4"), ("Yard", "H4"), ("Tree", "H4"), ("Take back", "G4"),
  ] {
    for starts_zoomed in [false, true] {
      tab.tap(tool)
      tab.press_in("Map", "0")
      if starts_zoomed { tab.tap("Zoom in") }
      wait(1s)
      make(tab, gesture, name)
      expect tab.stored(:local, "coffee") == before
    }

    // A mouse shows that there was a move to make there.
    tab.press_in("Map", "0")
    wait(1s)
    tab.click(square(name))
    expect tab.stored(:local, "coffee") != before
    tab.click("Undo")
  }
}
