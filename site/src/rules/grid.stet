// The map is a grid of squares, which are numbered row by row from the top left.

pub const columns = 14
pub const rows = 9
pub const spot_count = columns * rows

pub type Spot = Int where 0 <= it < spot_count

pub fn column(spot: Spot) -> Int { spot % columns }
pub fn row(spot: Spot) -> Int { spot / columns }

// The spot that's so far across and down from another, or none if that's off the map.
pub fn offset(spot: Spot, across: Int, down: Int) -> Spot? {
  (x, y) = (column(spot) + across, row(spot) + down)
  if 0 <= x < columns and 0 <= y < rows { y * columns + x } else { none }
}

// Whether two squares share a side. Nobody walks diagonally.
pub spec fn are_adjacent(a: Spot, b: Spot) -> Bool {
  (column(a) - column(b)).abs() + (row(a) - row(b)).abs() == 1
}

// Whether two squares share a side or a corner, or are the same one.
pub spec fn touch(a: Spot, b: Spot) -> Bool {
  (column(a) - column(b)).abs() <= 1 and (row(a) - row(b)).abs() <= 1
}

pub fn adjacent(spot: Spot) -> List<Spot> {
  claim every other in 0..spot_count { result.has(other) == are_adjacent(spot, other) }

  var found = List<Spot>()
  if row(spot) > 0 { found.push(spot - columns) }
  if column(spot) > 0 { found.push(spot - 1) }
  if column(spot) < columns - 1 { found.push(spot + 1) }
  if row(spot) < rows - 1 { found.push(spot + columns) }
  found
}

// A spot's name, as on a street map. The top left one is A1.
pub fn name(spot: Spot) -> Text { "{Char(u8(65 + column(spot)))}{row(spot) + 1}" }

expect adjacent(0) == [1, 14]
expect adjacent(27) == [13, 26, 41]
expect offset(13, 1, 0) is none and offset(13, -1, 1) == 26
expect name(0) == "A1" and name(125) == "N9"
