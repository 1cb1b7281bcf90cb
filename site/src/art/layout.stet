// Where things go in the picture. Most are drawn around the origin, and then moved to their square.
import ../rules/grid { Spot }

pub const side = 64
pub const width = grid.columns * side
pub const height = grid.rows * side
pub const sky_height = 84

pub const every_spot: List<Spot> = List.filled_by(grid.spot_count, spot => spot)

// The middle of a square.
pub fn x(spot: Spot) -> Int { grid.column(spot) * side + side / 2 }
pub fn y(spot: Spot) -> Int { grid.row(spot) * side + side / 2 }

pub fn centered_on(spot: Spot) -> Text { "translate({x(spot)} {y(spot)})" }

// A number below `count` that looks random, but is always the same for the same seed.
pub fn variety(seed: Int, count: Int) -> Int {
  (seed * seed * 31 + seed * 7919 + 13) % 1009 % count
}
