// Why taking something back keeps a game fair, and why the supplies add up.
part of fairness

// Putting back the chapter's own ground spends nothing.
pub proof fn restoring_is_fair(chapter: Chapter, land: Land, spot: Spot) {
  require has_fair_land(chapter, land) and is_within_supplies(chapter, land)

  spec ground = opening.of(chapter).ground.at(spot)

  require ground is :fence | :grass | :plot

  claim has_fair_land(chapter, land.with_square(spot, ground))
  claim is_within_supplies(chapter, land.with_square(spot, ground))
}

// Anyone but a resident may go back to waiting.
pub proof fn leaving_is_fair(
  chapter: Chapter,
  day: Day,
  before: [Circle],
  after: [Circle],
  spot: Spot,
) {
  require has_fair_people(chapter, day, before) and not opening.has_resident_at(chapter, day, spot)
  require every household: Household {
    every home: Spot {
      lives_at(after, household, home) == (home != spot and lives_at(before, household, home))
    }
  }

  claim has_fair_people(chapter, day, after)
}

// If none has been taken away, those that were built are the difference between the two counts.
pub proof fn counts_what_is_built(ground: Land, land: Land, square: Square, upto: Size) {
  require upto <= grid.spot_count
  require every spot: Spot {
    if ground.at(spot) == square { land.at(spot) == square }
  }

  claim moves.times_built(ground, land, square, upto)
    == land.squares[..upto].count(it => it == square)
      - ground.squares[..upto].count(it => it == square)

  if upto > 0 { counts_what_is_built(ground, land, square, upto - 1) }
}

// No home stands where the chapter drew a gate, a yard or a tree.
pub proof fn homes_cover_no_piece(chapter: Chapter, place: Neighborhood) {
  require has_fair_people(chapter, place.day, place.circles)

  spec ground = opening.of(chapter).ground
  claim every spot: Spot {
    if place.land.at(spot) == :home { ground.at(spot) is :grass | :plot }
  }

  prove every circle in place.circles {
    every member in circle.members {
      may_live_at(chapter, place.day, member.household, member.spot)
    }
  }

  prove every spot: Spot {
    if place.land.at(spot) == :home { ground.at(spot) is :grass | :plot }
  } by {
    if place.land.at(spot) == :home { seating.is_seated(place.circles, spot) }
  }
}
