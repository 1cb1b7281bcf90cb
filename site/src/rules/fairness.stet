// What a neighborhood has to be like, to have come of playing a chapter.
import ./chapters { Chapter }
import ./circle { Circle, Member }
import ./game { Piece }
import ./grid { Spot }
import ./household { Household }
import ./land { Land, Square }
import ./moves
import ./neighborhood { Neighborhood }
import ./opening { Resident }
import ./regrouping { lives_at }
import ./seating

part fairness_proof

// Each square is as the chapter drew it, or has a home, or has a piece that goes on such ground.
pub spec fn has_fair_land(chapter: Chapter, land: Land) -> Bool {
  every spot: Spot {
    match (opening.of(chapter).ground.at(spot), land.at(spot)) {
      (_, :home) | (:fence, :gate) | (:grass, :yard) | (:grass, :tree) => true
      (was, now) => was == now
    }
  }
}

// The map has no more gates, yards or trees than it began with, plus the chapter's supply.
pub spec fn is_within_supplies(chapter: Chapter, land: Land) -> Bool {
  plan = chapter.plan()
  is_within(chapter, land, :gate, plan.gates)
    and is_within(chapter, land, :yard, plan.yards)
    and is_within(chapter, land, :tree, plan.trees)
}

pub spec fn is_within(chapter: Chapter, land: Land, square: Square, supply: Size?) -> Bool {
  limit = supply else return true
  land.count(square) <= opening.of(chapter).ground.count(square) + limit
}

// Everyone is a resident in their own home or a newcomer on a plot, nobody has two homes, and no
// resident has gone.
pub spec fn has_fair_people(chapter: Chapter, circles: [Circle]) -> Bool {
  are_all_expected(chapter, circles)
    and have_one_home_each(circles)
    and has_residents(chapter, circles)
}

pub spec fn are_all_expected(chapter: Chapter, circles: [Circle]) -> Bool {
  every household: Household {
    every spot: Spot {
      if lives_at(circles, household, spot) { may_live_at(chapter, household, spot) }
    }
  }
}

pub spec fn have_one_home_each(circles: [Circle]) -> Bool {
  every household: Household {
    every spot: Spot {
      if lives_at(circles, household, spot) { lives_only_at(circles, household.name, spot) }
    }
  }
}

pub spec fn lives_only_at(circles: [Circle], name: Str, home: Spot) -> Bool {
  every household: Household {
    every spot: Spot {
      if lives_at(circles, household, spot) and household.name == name { spot == home }
    }
  }
}

pub spec fn has_residents(chapter: Chapter, circles: [Circle]) -> Bool {
  every resident in opening.of(chapter).residents {
    any household: Household {
      lives_at(circles, household, resident.spot) and resident.person.heads(household)
    }
  }
}

pub spec fn may_live_at(chapter: Chapter, household: Household, spot: Spot) -> Bool {
  ground = opening.of(chapter).ground.at(spot)
  is_plot = ground == :plot or (ground == :grass and chapter.plan().builds_on_grass)
  (any resident in opening.of(chapter).residents {
    resident.spot == spot and resident.person.heads(household)
  }) or (is_plot and any person in chapter.plan().newcomers { person.heads(household) })
}

// The same three rules, in a form that can be run on a saved game.
pub fn is_fair(chapter: Chapter, place: Neighborhood) -> Bool {
  spec land_is_fair = has_fair_land(chapter, place.land) and is_within_supplies(chapter, place.land)
  claim result == (land_is_fair and has_fair_people(chapter, place.circles))
  claim never panics

  fits_the_drawing(chapter, place.land)
    and Piece.all.all(piece => (piece.left(chapter, place.land) else 0) >= 0)
    and fits_the_cast(chapter, place.circles)
}

fn fits_the_drawing(chapter: Chapter, land: Land) -> Bool {
  claim result == has_fair_land(chapter, land)
  claim never panics

  for spot in 0..grid.spot_count {
    (was, now) = (opening.of(chapter).ground.at(spot), land.at(spot))
    if now == was or now == :home { continue }
    if not Piece.all.any(piece => piece.goes_on == was and piece.square == now) { return false }
  }

  true
}

fn fits_the_cast(chapter: Chapter, circles: [Circle]) -> Bool {
  claim result == has_fair_people(chapter, circles)
  claim never panics

  circles.all(circle => circle.members.all(member => is_expected(chapter, member)))
    and circles.all(circle => circle.members.all(member => has_one_home(circles, member)))
    and opening.of(chapter).residents.all(resident => is_at_home(circles, resident))
}

fn is_expected(chapter: Chapter, member: Member) -> Bool {
  claim result == may_live_at(chapter, member.household, member.spot)

  Member { household, spot, .. } = member
  start = opening.of(chapter)
  if start.residents.any(it => it.spot == spot and it.person.heads(household)) { return true }
  chapter.plan().builds_on(start.ground.at(spot))
    and chapter.plan().newcomers.any(person => person.heads(household))
}

fn has_one_home(circles: [Circle], member: Member) -> Bool {
  claim result == lives_only_at(circles, member.household.name, member.spot)

  circles.all(circle => {
    circle.members.all(it => it.household.name != member.household.name or it.spot == member.spot)
  })
}

fn is_at_home(circles: [Circle], resident: Resident) -> Bool {
  claim result == any household: Household {
    lives_at(circles, household, resident.spot) and resident.person.heads(household)
  }

  circles.any(circle => {
    circle.members.any(it => it.spot == resident.spot and resident.person.heads(it.household))
  })
}
