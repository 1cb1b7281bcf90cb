// After a change to the land, those who drink alone look for a circle again.
import ./circle { Circle, Day, Member }
import ./grid { Spot }
import ./household { Household }
import ./land { Land }
import ./seating { choose, is_best_choice, is_close_knit, seats, suits }
import ./walks { are_near }

part regrouping_proof

// They look one at a time, and the latest housed goes first. `homes` is in the order in which they
// were housed, so that's from its end.
pub fn regroup(edit circles: List<Circle>, land: Land, homes: [Spot]) {
  proved require every circle in circles { is_close_knit(circle, land) }
  proved require every spot: Spot {
    seats(circles, spot) <= if homes.has(spot) { 1 } else { 0 }
  }

  spec before = old circles
  claim have_looked(before, circles, land, homes, 0)
  claim every circle in circles { not is_overlooked(circle, circles, land) }
  claim every circle in circles { is_close_knit(circle, land) }
  claim is_regrouped(before, circles)

  for turn in reverse 0..homes.size {
    // One round is enough. Circles only grow, so whoever has found nothing won't find more later.
    invariant every circle in circles {
      if homes[turn..].has(circle.host().spot) { not is_overlooked(circle, circles, land) }
    }

    spec earlier = circles
    look_again(edit circles, land, homes[turn])
    proof regroups_twice(before, earlier, circles)
    proof stay_unsuited(earlier, circles, land)
  }

  prove every i, circle in circles { homes.has(circle.host().spot) } by {
    seating.nobody_shares_home(circles, i, 0)
  }
}

// If the household at `spot` is alone, it moves to the smallest circle that suits it.
fn look_again(edit circles: List<Circle>, land: Land, spot: Spot) {
  proved require every circle in circles { is_close_knit(circle, land) }
  proved require seats(circles, spot) <= 1
  spec before = old circles
  claim has_looked(before, circles, land, spot)
  claim every circle in circles { is_close_knit(circle, land) }
  claim is_regrouped(before, circles)

  // If they're still alone, they've found nothing.
  claim every circle in circles {
    if circle.host().spot == spot { not is_overlooked(circle, before, land) }
  }

  index = circles.find_where(circle => circle.is_alone() and circle.host().spot == spot) else return
  proof seating.nobody_shares_home(circles, index, 0)
  household = copy circles[index].host().household
  chosen = choose(circles, land, household, spot) else return
  circles[chosen].welcome(household, spot)
  spec joined = circles[chosen]
  spec both = circles
  prove every other: Spot {
    seats(both, other) == seats(before, other) + if other == spot { 1 } else { 0 }
  }

  prove both[index] == before[index]
  prove every other: Spot {
    before[index].seats(other) == if other == spot { 1 } else { 0 }
  }

  circles.remove(index)
  prove every other: Spot {
    seats(circles, other) == seats(both, other) - both[index].seats(other)
  }

  proof joining_regroups(before, circles, index, chosen, joined)
}

pub fn is_anyone_overlooked(circles: [Circle], land: Land) -> Bool {
  claim result == any circle in circles { is_overlooked(circle, circles, land) }

  for circle in circles {
    if not circle.is_alone() { continue }
    Member { household, spot, .. } = circle.host()
    if choose(circles, land, household, spot) is not none { return true }
  }

  false
}

// Each of the homes from `first` on has had its turn to look, beginning with the last.
pub spec fn have_looked(
  before: [Circle],
  after: [Circle],
  land: Land,
  homes: [Spot],
  first: Int,
) -> Bool {
  require first >= 0
  decreases homes.size - first

  if first >= homes.size { return after == before }
  any earlier: List<Circle> {
    have_looked(before, earlier, land, homes, first + 1)
      and has_looked(earlier, after, land, homes[first])
  }
}

// One turn. Someone who's alone joins the smallest circle that suits them, and nothing else
// changes.
pub spec fn has_looked(before: [Circle], after: [Circle], land: Land, spot: Spot) -> Bool {
  index = before.find_where(circle => circle.is_alone() and circle.host().spot == spot)
    else return after == before
  if not is_overlooked(before[index], before, land) { return after == before }
  household = before[index].host().household
  any chosen in 0..before.size {
    is_best_choice(before, chosen, land, household, spot) and any joined: Circle {
      joined.has_added(before[chosen], Member { household, spot })
        and after == before.with_item_at(chosen, joined).without(index)
    }
  }
}

// Whether this is someone who drinks alone, though one of the circles would suit them.
pub spec fn is_overlooked(circle: Circle, circles: [Circle], land: Land) -> Bool {
  circle.is_alone() and any other in circles {
    suits(other, land, circle.host().household, circle.host().spot)
  }
}

// What regrouping must never harm, in whatever order it's done.
pub spec fn is_regrouped(before: [Circle], after: [Circle]) -> Bool {
  keeps_company(before, after)
    and merges_none(before, after)
    and has_same_households(before, after)
    and only_grows(before, after)
    and every spot: Spot { seats(after, spot) == seats(before, spot) }
}

// No circle is new, and each has kept its host and its members.
pub spec fn only_grows(before: [Circle], after: [Circle]) -> Bool {
  every circle in after {
    any earlier in before { has_grown(earlier, circle) }
  }
}

pub spec fn has_grown(before: Circle, after: Circle) -> Bool {
  after.host() == before.host()
    and after.members.size >= before.members.size
    and every member in before.members { after.members.has(member) }
}

pub spec fn has_same_households(before: [Circle], after: [Circle]) -> Bool {
  every household: Household {
    every spot: Spot {
      lives_at(after, household, spot) == lives_at(before, household, spot)
    }
  }
}

// Any two households that shared a circle before still do.
pub spec fn keeps_company(before: [Circle], after: [Circle]) -> Bool {
  every circle in before {
    circle.is_alone() or any kept in after {
      not kept.is_alone() and every member in circle.members { kept.members.has(member) }
    }
  }
}

// A circle gains only those who were alone, so two circles that had company never become one.
pub spec fn merges_none(before: [Circle], after: [Circle]) -> Bool {
  every circle in after {
    any earlier in before { gains_only_the_lonely(before, earlier, circle) }
  }
}

pub spec fn gains_only_the_lonely(before: [Circle], earlier: Circle, circle: Circle) -> Bool {
  every member in circle.members {
    earlier.members.has(member) or drinks_alone(before, member.spot)
  }
}

pub spec fn drinks_alone(circles: [Circle], spot: Spot) -> Bool {
  any circle in circles { circle.is_alone() and circle.host().spot == spot }
}

pub spec fn lives_at(circles: [Circle], household: Household, spot: Spot) -> Bool {
  any circle in circles {
    any member in circle.members { member.household == household and member.spot == spot }
  }
}
