// Tells a tap on the map from a mouse's click, and a double tap from two single ones.
import ./pointing { Picks }
import ./saves

// How things stood as a press on the map began.
data Press { is_touch: Bool, scale: F64, picks: Picks }

var latest: Press? = none
var previous: Press? = none

pub fn is_touch(event: PointerEvent) -> Bool { event.touch or event.pen }

pub fn begin_press(event: PointerEvent, scale: F64) {
  @previous = @latest
  @latest = Press { is_touch: is_touch(event), scale, picks: pointing.picks }
}

// Not every browser's click says what made it, so this also goes by the press that led to it.
pub fn is_tap(click: PointerEvent) -> Bool { is_touch(click) or @latest?.is_touch == true }

// A tap that has zoomed the map was the second of two, so neither was meant to choose anything.
pub fn end_press(scale: F64) {
  claim never uses saves.change

  (some(first), some(second)) = (@previous, @latest) else return
  if second.is_touch and second.scale != scale { pointing.restore(first.picks) }
}
