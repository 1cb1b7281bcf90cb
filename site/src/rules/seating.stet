// Which circle a household joins.
import ./circle { Circle, Member }
import ./grid { Spot }
import ./household { Household }
import ./land { Land }
import ./walks { are_near }

// A circle suits a household if it has room, there's an hour that's free for all of them, and every
// member is an easy walk away.
pub fn suits(circle: Circle, land: Land, household: Household, spot: Spot) -> Bool {
  spec has_room = circle.members.size < 5
  spec is_near_all = every member in circle.members {
    member.spot != spot and walks.easy_walk(land, member.spot, spot) is not none
  }

  spec shares_an_hour = any hour in household.free {
    every member in circle.members { member.household.free.has(hour) }
  }

  claim result == (has_room and is_near_all and shares_an_hour)

  not circle.is_full()
    and not circle.has(spot)
    and circle.has_time_for(household)
    and circle.members.all(member => are_near(land, member.spot, spot))
}

// Whether the circle at `chosen` suits the household, and no smaller one does. Between two of the
// same size, the earlier in the list wins.
pub spec fn is_best_choice(
  circles: [Circle],
  chosen: Int,
  land: Land,
  household: Household,
  spot: Spot,
) -> Bool {
  0 <= chosen < circles.size
    and suits(circles[chosen], land, household, spot)
    and every i, other in circles {
      if suits(other, land, household, spot) {
        circles[chosen].members.size < other.members.size
          or (circles[chosen].members.size == other.members.size and chosen <= i)
      }
    }
}

pub fn choose(circles: [Circle], land: Land, household: Household, spot: Spot) -> Size? {
  claim if result is some(chosen) {
    is_best_choice(circles, chosen, land, household, spot)
  } else {
    every circle in circles { not suits(circle, land, household, spot) }
  }

  var chosen: Size? = none
  for i, circle in circles {
    if chosen is some(best) and circles[best].members.size <= circle.members.size { continue }
    if suits(circle, land, household, spot) { chosen = i }
  }

  chosen
}

// The circle that a household chooses over others, and whether it wins only by being older.
pub data Winner { index: Size, is_tied: Bool }

// This is none unless more than one circle suits the household.
pub fn winner(circles: [Circle], land: Land, household: Household, spot: Spot) -> Winner? {
  claim (result is none) == every i, one in circles {
    every j, other in circles {
      i == j or not (suits(one, land, household, spot) and suits(other, land, household, spot))
    }
  }

  claim if result is some(won) {
    is_best_choice(circles, won.index, land, household, spot)
      and won.is_tied == any i, other in circles {
        i != won.index
          and suits(other, land, household, spot)
          and other.members.size == circles[won.index].members.size
      }
  }

  index = try choose(circles, land, household, spot)
  var has_rival = false
  for i, other in circles {
    if i == index or not suits(other, land, household, spot) { continue }
    if other.members.size == circles[index].members.size { return Winner { index, is_tied: true } }
    has_rival = true
  }

  if has_rival { Winner { index, is_tied: false } } else { none }
}

// Whether every pair in the circle is within an easy walk.
pub spec fn is_close_knit(circle: Circle, land: Land) -> Bool {
  every a in circle.members {
    every b in circle.members { a.spot >= b.spot or are_near(land, a.spot, b.spot) }
  }
}

// Whether these two share a circle, and yet aren't within an easy walk on this land.
pub spec fn are_parted(circles: [Circle], land: Land, a: Member, b: Member) -> Bool {
  a.spot != b.spot
    and not are_near(land, a.spot, b.spot)
    and any circle in circles { circle.members.has(a) and circle.members.has(b) }
}

// Two members of one circle who aren't within an easy walk on this land, if there are any.
pub fn parted_pair(circles: [Circle], land: Land) -> (Member, Member)? {
  claim (result is none) == every circle in circles { is_close_knit(circle, land) }
  claim if result is some((a, b)) { are_parted(circles, land, a, b) }

  for circle in circles {
    for a in circle.members {
      for b in circle.members {
        if a.spot < b.spot and not are_near(land, a.spot, b.spot) { return (a, b) }
      }
    }
  }

  none
}

// How many seats in these circles belong to the home at `spot`.
pub fn seats(circles: [Circle], spot: Spot) -> Int { circles.sum(circle => circle.seats(spot)) }

// If a home has only one seat in all the circles, no other member lives there.
pub proof fn nobody_shares_home(circles: [Circle], index: Int, position: Int) {
  require 0 <= index < circles.size and 0 <= position < circles[index].members.size

  spec spot = circles[index].members[position].spot

  require seats(circles, spot) <= 1

  claim seats(circles, spot) == 1
  claim every i, circle in circles {
    every j, member in circle.members { member.spot != spot or (i == index and j == position) }
  }

  prove circles[index].seats(spot) == 1
}

// A home that has a seat in some circle has a member living in it.
pub proof fn is_seated(circles: [Circle], spot: Spot) {
  require seats(circles, spot) > 0
  claim any circle in circles {
    any member in circle.members { member.spot == spot }
  }

  if circles.last() is some(last) and last.seats(spot) == 0 {
    is_seated(circles[..circles.size - 1], spot)
  }
}

pub proof fn has_a_seat(circles: [Circle], spot: Spot) {
  claim (seats(circles, spot) > 0) == any circle in circles { circle.has(spot) }
}
