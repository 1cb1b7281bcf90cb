// What's on each square of the map, and how long it takes to cross.
import ./grid { Spot }

// `minutes` is the time to cross in the sun, and is none where nobody can pass.
pub table Square | symbol: Char | label: Str     | minutes: Int? {
  grass          | '.'          | "Rough grass"  | 3
  plot           | 'o'          | "Empty plot"   | 3
  lane           | '='          | "Cobbled lane" | 2
  bridge         | '+'          | "Footbridge"   | 2
  gate           | '/'          | "Gate"         | 2
  yard           | ':'          | "Shared yard"  | 1
  fence          | '#'          | "Fence"        | none
  stream         | '~'          | "Stream"       | none
  tree           | '*'          | "Shade tree"   | none
  home           | '^'          | "Home"         | none
}

pub data Land { squares: List<Square> } where squares.size == grid.spot_count

// Reads a map that's drawn with the squares' symbols, a line to each row. Whatever the drawing
// leaves out is grass.
pub fn Land.drawn(drawing: Str) -> Land {
  var squares = List.filled(grid.spot_count, Square.grass)
  for row, line in drawing.lines() {
    for column, byte in line.bytes {
      spot = grid.offset(0, column, row) else panic("the drawing is larger than the map")
      squares[spot] = Square.all.first_where(square => square.symbol == Char(byte))
        else panic("the drawing has an unknown symbol")
    }
  }

  Land { squares }
}

pub fn Land.at(self, spot: Spot) -> Square { @squares[spot] }

pub fn Land.count(self, square: Square) -> Int { @squares.count(other => other == square) }

// The square that's so far across and down from a spot, or none if that's off the map.
pub fn Land.beside(self, spot: Spot, across: Int, down: Int) -> Square? {
  @at(try grid.offset(spot, across, down))
}

pub fn Land.with_square(self, spot: Spot, square: Square) -> Land {
  claim every other: Spot {
    result.at(other) == if other == spot { square } else { @at(other) }
  }

  claim every kind: Square {
    result.count(kind) == @count(kind) - Int(@at(spot) == kind) + Int(square == kind)
  }

  var squares = copy @squares
  squares[spot] = square
  Land { squares }
}

// A tree shades the eight squares around it.
pub fn Land.is_shaded(self, spot: Spot) -> Bool {
  claim result == any tree in 0..grid.spot_count { @at(tree) == :tree and grid.touch(spot, tree) }
  claim never panics

  for down in -1..=1 {
    for across in -1..=1 {
      if @beside(spot, across, down) == Square.tree { return true }
    }
  }

  false
}

// Shade takes a minute off, but no square takes less than one.
pub fn Land.minutes_to_cross(self, spot: Spot) -> Int? {
  claim match @at(spot) {
    :grass | :plot => result == if @is_shaded(spot) { 2 } else { 3 }
    :lane | :bridge | :gate => result == if @is_shaded(spot) { 1 } else { 2 }
    :yard => result == 1
    :fence | :stream | :tree | :home => result is none
  }

  claim if result is some(minutes) { 1 <= minutes <= 3 }
  claim never panics

  in_sun = try @at(spot).minutes
  if in_sun > 1 and @is_shaded(spot) { in_sun - 1 } else { in_sun }
}
