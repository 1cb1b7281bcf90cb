import ./helpers { at, free_at }

// Everyone is free at noon, and the last to arrive is the one who's alone.
fn obstacle_for_last(drawing: Str, homes: [Str]) -> Obstacle {
  var place = Neighborhood(Land.drawn(drawing))
  for home in homes { place.welcome(free_at(home, [:noon]), at(home)) }
  alone = place.drinking_alone().last() else panic("nobody is alone")
  obstacle(place, alone)
}

test "the walk that's named is to the farthest member of the nearest circle" {
  :too_far(other, minutes) =
    obstacle_for_last("", ["N1", "A1", "B2", "G1"]) else panic("it isn't the distance")
  expect (other.household.name, minutes) == ("A1", 15)
}

test "a long way round is named before a circle that's cut off" {
  :too_far(other, minutes) =
    obstacle_for_last(".#\n##", ["A1", "N9", "C1"]) else panic("it isn't the distance")
  expect (other.household.name, minutes) == ("N9", 54)
}

test "a full circle is named only if all of it is within an easy walk" {
  full = ["A1", "B1", "C1", "D1", "E1"]
  expect obstacle_for_last("\n:::::::::", full + ["I1"]) is :full(_)
  expect obstacle_for_last("\n:::::::::::", full + ["K1"]) == :no_shared_hour
}
