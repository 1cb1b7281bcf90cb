// What a neighborhood has to be like, to have come of playing a chapter.
import ./calendar { heads, household_on, newcomers_by }
import ./cast { Person }
import ./chapters { Chapter }
import ./circle { Circle, Day, Member }
import ./game { Piece }
import ./grid { Spot }
import ./hearing
import ./household { Household }
import ./land { Land, Square }
import ./moves
import ./neighborhood { Neighborhood }
import ./news { outcome_of }
import ./opening { Resident }
import ./regrouping { lives_at }
import ./seating

part fitting_proof

// Each square is as the chapter drew it, or has a home, or has a piece that goes on such ground.
pub spec fn land_fits(chapter: Chapter, land: Land) -> Bool {
  every spot: Spot {
    match (opening.of(chapter).ground.at(spot), land.at(spot)) {
      (_, :home) | (:fence, :gate) | (:grass, :yard) | (:grass, :tree) => true
      (was, now) => was == now
    }
  }
}

// The map has no more gates, yards or trees than it began with, plus the chapter's supply.
pub spec fn is_within_supplies(chapter: Chapter, land: Land) -> Bool {
  plan = chapter.plan()
  is_within(chapter, land, :gate, plan.gates)
    and is_within(chapter, land, :yard, plan.yards)
    and is_within(chapter, land, :tree, plan.trees)
}

pub spec fn is_within(chapter: Chapter, land: Land, square: Square, supply: Size?) -> Bool {
  limit = supply else return true
  land.count(square) <= opening.of(chapter).ground.count(square) + limit
}

// Everyone is a resident in their own home or a newcomer on a plot, nobody has two homes, and no
// resident has gone. All of that is as the calendar has it on this day.
pub spec fn people_fit(chapter: Chapter, day: Day, circles: [Circle]) -> Bool {
  are_all_expected(chapter, day, circles)
    and have_one_home_each(circles)
    and has_residents(chapter, day, circles)
}

pub spec fn are_all_expected(chapter: Chapter, day: Day, circles: [Circle]) -> Bool {
  every household: Household {
    every spot: Spot {
      if lives_at(circles, household, spot) { may_live_at(chapter, day, household, spot) }
    }
  }
}

pub spec fn have_one_home_each(circles: [Circle]) -> Bool {
  every household: Household {
    every spot: Spot {
      if lives_at(circles, household, spot) { lives_only_at(circles, household.name, spot) }
    }
  }
}

pub spec fn lives_only_at(circles: [Circle], name: Str, home: Spot) -> Bool {
  every household: Household {
    every spot: Spot {
      if lives_at(circles, household, spot) and household.name == name { spot == home }
    }
  }
}

pub spec fn has_residents(chapter: Chapter, day: Day, circles: [Circle]) -> Bool {
  every resident in opening.of(chapter).residents {
    household_on(chapter, day, resident.person) is none or any household: Household {
      lives_at(circles, household, resident.spot)
        and heads(chapter, day, resident.person, household)
    }
  }
}

pub spec fn may_live_at(chapter: Chapter, day: Day, household: Household, spot: Spot) -> Bool {
  ground = opening.of(chapter).ground.at(spot)
  is_plot = ground == :plot or (ground == :grass and chapter.plan().builds_on_grass)
  (any resident in opening.of(chapter).residents {
    resident.spot == spot and heads(chapter, day, resident.person, household)
  })
    or (is_plot
      and any person in newcomers_by(chapter, day) { heads(chapter, day, person, household) })
}

// The same three rules, in a form that can be run on a saved game.
pub fn fits_chapter(chapter: Chapter, place: Neighborhood) -> Bool {
  spec is_land_allowed = land_fits(chapter, place.land) and is_within_supplies(chapter, place.land)
  claim result == (is_land_allowed and people_fit(chapter, place.day, place.circles))
  claim never panics

  fits_the_drawing(chapter, place.land)
    and Piece.all.all(piece => (piece.left(chapter, place.land) else 0) >= 0)
    and fits_the_cast(chapter, place.day, place.circles)
}

fn fits_the_drawing(chapter: Chapter, land: Land) -> Bool {
  claim result == land_fits(chapter, land)
  claim never panics

  for spot in 0..grid.spot_count {
    (was, now) = (opening.of(chapter).ground.at(spot), land.at(spot))
    if now == was or now == :home { continue }
    if not Piece.all.any(piece => piece.goes_on == was and piece.square == now) { return false }
  }

  true
}

fn fits_the_cast(chapter: Chapter, day: Day, circles: [Circle]) -> Bool {
  claim result == people_fit(chapter, day, circles)
  claim never panics

  circles.all(circle => circle.members.all(member => is_expected(chapter, day, member)))
    and circles.all(circle => circle.members.all(member => has_one_home(circles, member)))
    and opening.of(chapter).residents.all(resident => {
      household_on(chapter, day, resident.person) is none
        or is_at_home(chapter, day, circles, resident)
    })
}

fn is_expected(chapter: Chapter, day: Day, member: Member) -> Bool {
  claim result == may_live_at(chapter, day, member.household, member.spot)

  Member { household, spot, .. } = member
  start = opening.of(chapter)
  if start.residents.any(it => it.spot == spot and heads(chapter, day, it.person, household)) {
    return true
  }

  chapter.plan().builds_on(start.ground.at(spot))
    and newcomers_by(chapter, day).any(person => heads(chapter, day, person, household))
}

fn has_one_home(circles: [Circle], member: Member) -> Bool {
  claim result == lives_only_at(circles, member.household.name, member.spot)

  circles.all(circle => {
    circle.members.all(it => it.household.name != member.household.name or it.spot == member.spot)
  })
}

fn is_at_home(chapter: Chapter, day: Day, circles: [Circle], resident: Resident) -> Bool {
  claim result == any household: Household {
    lives_at(circles, household, resident.spot) and heads(chapter, day, resident.person, household)
  }

  circles.any(circle => {
    circle.members.any(
      it => it.spot == resident.spot and heads(chapter, day, resident.person, it.household)
    )
  })
}
