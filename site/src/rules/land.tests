fn top_row(land: Land) -> List<Int?> { List.filled_by(10, spot => land.minutes_to_cross(spot)) }

test "each kind of square takes its own time to cross, or can't be crossed" {
  expect top_row(Land.drawn(".o=+/:#~^*")) == [3, 3, 2, 2, 2, 1, none, none, none, none]
}

test "shade takes a minute off, but never the last one" {
  land = Land.drawn(".o=+/:#~^.\n**********")
  expect top_row(land) == [2, 2, 1, 1, 1, 1, none, none, none, 2]
}

test "a tree shades the squares around it, and doesn't reach round the edge of the map" {
  land = Land.drawn("\n.............*")
  shaded = List.filled_by(grid.spot_count, spot => spot).filter(spot => land.is_shaded(spot))
  expect shaded.map(spot => grid.name(spot)) == ["M1", "N1", "M2", "N2", "M3", "N3"]
}
