// Tells a tap on the map from a mouse's click.

var is_touching = false

pub fn is_touch(event: PointerEvent) -> Bool { event.touch or event.pen }

pub fn begin_press(event: PointerEvent) { @is_touching = is_touch(event) }

// Not every browser's click says what made it, so this also goes by the press that led to it.
pub fn is_tap(click: PointerEvent) -> Bool { @is_touching or is_touch(click) }
