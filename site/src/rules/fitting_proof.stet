// Why taking something back leaves a game fitting its chapter, and why the supplies add up.
part of fitting

// Putting back the chapter's own ground spends nothing.
pub proof fn land_fits_after_restoring(chapter: Chapter, land: Land, spot: Spot) {
  require land_fits(chapter, land) and is_within_supplies(chapter, land)

  spec ground = opening.of(chapter).ground.at(spot)

  require ground is :fence | :grass | :plot

  claim land_fits(chapter, land.with_square(spot, ground))
  claim is_within_supplies(chapter, land.with_square(spot, ground))
}

// Anyone but a resident may go back to waiting.
pub proof fn people_fit_after_leaving(
  chapter: Chapter,
  day: Day,
  before: [Circle],
  after: [Circle],
  spot: Spot,
) {
  require people_fit(chapter, day, before) and not opening.has_resident_at(chapter, day, spot)
  require every household: Household {
    every home: Spot {
      lives_at(after, household, home) == (home != spot and lives_at(before, household, home))
    }
  }

  claim people_fit(chapter, day, after)
}

// If none has been taken away, those that were built are the difference between the two counts.
pub proof fn counts_what_is_built(ground: Land, land: Land, square: Square, upto: Size) {
  require upto <= grid.spot_count
  require every spot: Spot {
    if ground.at(spot) == square { land.at(spot) == square }
  }

  claim moves.times_built(ground, land, square, upto)
    == land.squares[..upto].count(it => it == square)
      - ground.squares[..upto].count(it => it == square)

  if upto > 0 { counts_what_is_built(ground, land, square, upto - 1) }
}

// No home stands where the chapter drew a gate, a yard or a tree.
pub proof fn homes_cover_no_piece(chapter: Chapter, place: Neighborhood) {
  require people_fit(chapter, place.day, place.circles)

  spec ground = opening.of(chapter).ground
  claim every spot: Spot {
    if place.land.at(spot) == :home { ground.at(spot) is :grass | :plot }
  }

  prove every circle in place.circles {
    every member in circle.members {
      may_live_at(chapter, place.day, member.household, member.spot)
    }
  }

  prove every spot: Spot {
    if place.land.at(spot) == :home { ground.at(spot) is :grass | :plot }
  } by {
    if place.land.at(spot) == :home { seating.is_seated(place.circles, spot) }
  }
}

// News changes the people on the map just as it changes those in the calendar.
pub proof fn people_fit_after_news(
  chapter: Chapter,
  day: Day,
  next: Day,
  before: [Circle],
  after: [Circle],
) {
  require next == day + 1 and people_fit(chapter, day, before)
  require hearing.are_outcomes(before, after, calendar.news_on(chapter, next))
  claim people_fit(chapter, next, after)

  spec items = calendar.news_on(chapter, next)
  hearing.keeps_one_home_each(before, after, items)
  prove every earlier: Household {
    every spot: Spot {
      if lives_at(before, earlier, spot) and outcome_of(items, earlier) is some(now) {
        may_live_at(chapter, next, now, spot)
      }
    }
  } by {
    may_stay(chapter, day, next, earlier, spot)
  }

  prove every resident in opening.of(chapter).residents {
    household_on(chapter, next, resident.person) is none or any household: Household {
      lives_at(after, household, resident.spot) and heads(chapter, next, resident.person, household)
    }
  } by {
    stays_at_home(chapter, day, next, before, after, resident)
  }
}

proof fn may_stay(chapter: Chapter, day: Day, next: Day, earlier: Household, spot: Spot) {
  require next == day + 1 and may_live_at(chapter, day, earlier, spot)
  claim if outcome_of(calendar.news_on(chapter, next), earlier) is some(now) {
    may_live_at(chapter, next, now, spot)
  }

  if outcome_of(calendar.news_on(chapter, next), earlier) is some(now) {
    prove every person: Person {
      if heads(chapter, day, person, earlier) { heads(chapter, next, person, now) }
    } by {
      calendar.still_heads(chapter, day, next, person, earlier)
    }

    prove every person in newcomers_by(chapter, day) {
      newcomers_by(chapter, next).has(person)
    } by {
      calendar.is_for_good(chapter, day, next, person)
    }
  }
}

proof fn stays_at_home(
  chapter: Chapter,
  day: Day,
  next: Day,
  before: [Circle],
  after: [Circle],
  resident: Resident,
) {
  require next == day + 1 and hearing.are_outcomes(before, after, calendar.news_on(chapter, next))
  require household_on(chapter, day, resident.person) is none or any household: Household {
    lives_at(before, household, resident.spot) and heads(chapter, day, resident.person, household)
  }

  claim household_on(chapter, next, resident.person) is none or any household: Household {
    lives_at(after, household, resident.spot) and heads(chapter, next, resident.person, household)
  }

  calendar.is_for_good(chapter, day, next, resident.person)
  prove every earlier: Household {
    if lives_at(before, earlier, resident.spot) and heads(chapter, day, resident.person, earlier) {
      if outcome_of(calendar.news_on(chapter, next), earlier) is some(now) {
        lives_at(after, now, resident.spot) and heads(chapter, next, resident.person, now)
      } else {
        household_on(chapter, next, resident.person) is none
      }
    }
  } by {
    calendar.still_heads(chapter, day, next, resident.person, earlier)
  }
}

// Whoever moves away lived on a plot, so leaving one behind puts back the chapter's own ground.
pub proof fn land_fits_after_news(
  chapter: Chapter,
  day: Day,
  before: Neighborhood,
  after: Neighborhood,
) {
  spec items = calendar.news_on(chapter, after.day)

  require chapter.is_season() and people_fit(chapter, day, before.circles)
  require land_fits(chapter, before.land) and is_within_supplies(chapter, before.land)
  require hearing.are_outcomes(before.circles, after.circles, items)
  require hearing.only_clears_homes(before.land, after.land)

  claim land_fits(chapter, after.land) and is_within_supplies(chapter, after.land)

  prove every spot: Spot {
    if after.land.at(spot) != before.land.at(spot) { opening.of(chapter).ground.at(spot) == :plot }
  } by {
    before.homes_are_lived_in(spot)
    after.homes_are_lived_in(spot)
    prove every household: Household {
      if lives_at(before.circles, household, spot) { opening.of(chapter).ground.at(spot) == :plot }
    } by {
      leaver_had_a_plot(chapter, day, after.day, household, spot)
    }
  }
}

proof fn leaver_had_a_plot(
  chapter: Chapter,
  day: Day,
  next: Day,
  household: Household,
  spot: Spot,
) {
  require chapter.is_season() and may_live_at(chapter, day, household, spot)
  require outcome_of(calendar.news_on(chapter, next), household) is none
  claim opening.of(chapter).ground.at(spot) == :plot

  prove every a: Person {
    every b: Person {
      if a.called == b.called { a == b }
    }
  }

  prove every person: Person {
    if person.called == household.name { chapter.plan().sees_off(person) }
  }
}
