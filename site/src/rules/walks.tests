import ./land { Square }

fn minutes_between(drawing: Str, a: Spot, b: Spot) -> Int? {
  easy_walk(Land.drawn(drawing), a, b)?.minutes
}

test "next door is no walk at all" {
  expect easy_walk(Land.drawn("^^"), 0, 1) == Walk { route: [], minutes: 0 }
}

test "ten minutes is an easy walk, and eleven isn't" {
  expect minutes_between("^...:^\n######", 0, 5) == 10
  expect minutes_between("^...=^\n######", 0, 5) is none
}

test "a fence is passed only at a gate" {
  expect minutes_between("^#^\n.#.\n.#.", 0, 2) is none
  expect minutes_between("^#^\n./.\n.#.", 0, 2) == 8
}

test "a longer way round is taken if it's quicker" {
  expect easy_walk(Land.drawn("^...^\n:::::"), 4, 0)
    == Walk { route: [14, 15, 16, 17, 18], minutes: 5 }
}

test "nobody walks off one edge of the map and on at the other" {
  expect minutes_between(".............^\n^", 13, 14) is none
}

// A slow model, which goes over the whole map again and again until nothing gets any quicker.
fn plain_minutes(land: Land, from: Spot) -> List<Int> {
  var minutes = List.filled(grid.spot_count, 999), has_changed = true
  while has_changed {
    has_changed = false
    for spot in 0..grid.spot_count {
      leaving = if spot == from {
        0
      } else {
        minutes[spot] + (land.minutes_to_cross(spot) else 999)
      }

      for (across, down) in [(0, -1), (-1, 0), (1, 0), (0, 1)] {
        next = grid.offset(spot, across, down) else continue
        if leaving < minutes[next] { (minutes[next], has_changed) = (leaving, true) }
      }
    }
  }

  minutes
}

test "the search agrees with a slow model" (changes: List<(Spot, Square)>, from: Spot) {
  var land = Land.drawn("")
  for (spot, square) in changes { land = land.with_square(spot, square) }
  expect quickest_from(land, from, 20).map(walk => walk?.minutes)
    == plain_minutes(land, from).map(minutes => if minutes <= 20 { some(minutes) } else { none })
}
