// What stands between someone who drinks alone and the circle that's nearest to suiting them.
import ./circle { Circle, Member }
import ./grid { Spot }
import ./land { Land }
import ./neighborhood { Neighborhood }
import ./seating
import ./walks { Walk, are_near, has_route, leads }

part obstacles_proof

pub type Obstacle =
  | no_shared_hour
  | full(host: Member)
  | too_far(farthest: Member, minutes: Int)
  | cut_off(Member)

pub fn obstacle(place: Neighborhood, alone: Member) -> Obstacle {
  spec is_alone = any circle in place.circles {
    circle.is_alone()
      and circle.host().spot == alone.spot
      and circle.host().household == alone.household
  }

  claim if is_alone { is_true(result, place, alone) }

  reach = walks.quickest_from(place.land, alone.spot, walks.longest_minutes)
  prove if is_alone {
    every circle in place.circles {
      not seating.suits(circle, place.land, alone.household, alone.spot)
    }
  }

  prove every circle in place.circles {
    if is_alone and has_time(circle, alone) {
      if obstacle_to(circle, reach) is some(found) {
        stands_between(found, circle, place.land, alone)
      } else {
        circle.is_full() and not is_near_all(circle, place.land, alone)
      }
    }
  } by {
    is_read_truly(circle, place.land, alone, reach)
  }

  candidates = place.circles.filter(
    circle => not circle.has(alone.spot) and circle.has_time_for(alone.household)
  )
  prove every circle in candidates { place.circles.has(circle) and has_time(circle, alone) }
  prove every circle in place.circles {
    if has_time(circle, alone) { candidates.has(circle) }
  }

  obstacles = candidates.filter_map(circle => obstacle_to(circle, reach))
  obstacles.min_by(found => found.size()) else :no_shared_hour
}

// A full circle is only worth a mention if it's close enough to join.
fn obstacle_to(circle: Circle, reach: [Walk?]) -> Obstacle? {
  require reach.size == grid.spot_count
  claim never panics

  farthest = try circle.members.max_by(member => reach[member.spot]?.minutes else Int.max_value())
  if circle.is_full() {
    if not walks.arrives_by(reach[farthest.spot], walks.easy_minutes) { return none }
    return :full(circle.host())
  }

  walk = reach[farthest.spot] else return :cut_off(farthest)
  :too_far(farthest, walk.minutes)
}

fn Obstacle.size(self) -> Int {
  match self {
    :full(_) => 0
    :too_far(_, minutes) => minutes
    :cut_off(_) | :no_shared_hour => Int.max_value()
  }
}

// An obstacle is true of some circle that has time for them. There's said to be no shared hour only
// if every such circle is both full and out of reach.
pub spec fn is_true(found: Obstacle, place: Neighborhood, alone: Member) -> Bool {
  if found == :no_shared_hour {
    return every circle in place.circles {
      if has_time(circle, alone) {
        circle.is_full() and not is_near_all(circle, place.land, alone)
      }
    }
  }

  any circle in place.circles {
    has_time(circle, alone) and stands_between(found, circle, place.land, alone)
  }
}

pub spec fn stands_between(found: Obstacle, circle: Circle, land: Land, alone: Member) -> Bool {
  match found {
    :no_shared_hour => false
    :full(host) =>
      host == circle.host() and circle.members.size == 5 and is_near_all(circle, land, alone)
    :too_far(other, minutes) => circle.members.has(other)
      and circle.members.size < 5
      and minutes > 10
      and has_route(land, alone.spot, other.spot, minutes)
      and not has_route(land, alone.spot, other.spot, minutes - 1)
    :cut_off(other) => circle.members.has(other)
      and circle.members.size < 5
      and every route: List<Spot> { not leads(land, alone.spot, route, other.spot) }
  }
}

pub spec fn has_time(circle: Circle, alone: Member) -> Bool {
  not circle.has(alone.spot) and any hour in alone.household.free {
    every member in circle.members { member.household.free.has(hour) }
  }
}

pub spec fn is_near_all(circle: Circle, land: Land, alone: Member) -> Bool {
  every member in circle.members { are_near(land, member.spot, alone.spot) }
}
