// What stands between someone who drinks alone and the circle that's nearest to suiting them.
import ./circle { Circle, Member }
import ./neighborhood { Neighborhood }
import ./walks { Walk }

pub type Obstacle =
  | no_shared_hour
  | full(host: Member)
  | too_far(farthest: Member, minutes: Int)
  | cut_off(Member)

pub fn obstacle(place: Neighborhood, alone: Member) -> Obstacle {
  reach = walks.quickest_from(place.land, alone.spot, walks.longest_minutes)
  place.circles
      .filter(circle => not circle.has(alone.spot) and circle.has_time_for(alone.household))
      .filter_map(circle => obstacle_to(circle, reach))
      .min_by(found => found.size())
    else :no_shared_hour
}

// A full circle is only worth a mention if it's close enough to join.
fn obstacle_to(circle: Circle, reach: [Walk?]) -> Obstacle? {
  farthest = try circle.members.max_by(member => reach[member.spot]?.minutes else Int.max_value())
  if circle.is_full() {
    if not walks.arrives_by(reach[farthest.spot], walks.easy_minutes) { return none }
    return :full(circle.host())
  }

  walk = reach[farthest.spot] else return :cut_off(farthest)
  :too_far(farthest, walk.minutes)
}

fn Obstacle.size(self) -> Int {
  match self {
    :full(_) => 0
    :too_far(_, minutes) => minutes
    :cut_off(_) | :no_shared_hour => Int.max_value()
  }
}
