// Why one search from the lone household's door tells the truth about every circle.
part of obstacles

proof fn is_read_truly(circle: Circle, land: Land, alone: Member, reach: [Walk?]) {
  require reach == walks.quickest_from(land, alone.spot, walks.longest_minutes)
  require has_time(circle, alone) and not seating.suits(circle, land, alone.household, alone.spot)
  claim if obstacle_to(circle, reach) is some(found) {
    stands_between(found, circle, land, alone)
  } else {
    circle.is_full() and not is_near_all(circle, land, alone)
  }

  prove every spot: Spot {
    are_near(land, spot, alone.spot) == walks.arrives_by(reach[spot], 10)
  }

  prove every spot: Spot {
    every route: List<Spot> {
      if leads(land, alone.spot, route, spot) { reach[spot] is not none }
    }
  } by {
    walks.longest_is_enough(land, alone.spot, route, spot)
  }
}
