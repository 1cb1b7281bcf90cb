// Finding the quickest walk from one door to another.
import ./grid { Spot, are_adjacent }
import ./land { Land }

part walks_proof

// A walk of up to this many minutes is an easy one.
pub const easy_minutes = 10

// This is time enough to cross every square on the map.
pub const longest_minutes = 3 * grid.spot_count

pub type Limit = Int where 0 <= it <= longest_minutes

// `route` has the squares that are crossed on the way, without those at the two ends. So it's empty
// for people who live next door to each other.
pub data Walk { route: List<Spot>, minutes: Int } where route.size <= minutes

// Whether someone can really go this way, a step at a time over open ground.
pub spec fn leads(land: Land, from: Spot, route: [Spot], to: Spot) -> Bool {
  last = route.last() else return are_adjacent(from, to)
  land.minutes_to_cross(last) is not none
    and are_adjacent(last, to)
    and leads(land, from, route[..route.size - 1], last)
}

pub spec fn duration(land: Land, route: [Spot]) -> Int {
  claim 0 <= result <= 3 * route.size

  last = route.last() else return 0
  duration(land, route[..route.size - 1]) + (land.minutes_to_cross(last) else 0)
}

// The quickest walk to each spot, or none for a spot that takes longer than `limit` to reach.
pub fn quickest_from(land: Land, from: Spot, limit: Limit) -> List<Walk?> {
  claim never panics
  claim result.size == grid.spot_count

  // Each walk can be walked, and takes as long as it says.
  claim every to in 0..grid.spot_count { is_sound(land, from, result[to], to, limit) }

  // No route within the limit is missed, or is quicker than the one that's found.
  claim every route: List<Spot> {
    every to in 0..grid.spot_count {
      if leads(land, from, route, to) and duration(land, route) <= limit {
        arrives_by(result[to], duration(land, route))
      }
    }
  }

  var best = List<Walk?>.filled(grid.spot_count, none)
  offer(edit best, from, Walk { route: [], minutes: 0 })

  // Every square takes at least a minute, so a walk can't be bettered once its minute has come.
  for minute in 0..limit {
    for spot in 0..grid.spot_count {
      invariant is_searched(land, from, best, limit, minute, spot)

      walk = best[spot] else continue
      if walk.minutes != minute { continue }
      minutes = minute + (land.minutes_to_cross(spot) else continue)
      if minutes <= limit {
        offer(edit best, spot, Walk { route: walk.route + [spot], minutes })
      }
    }
  }

  prove every route: List<Spot> {
    every to in 0..grid.spot_count { is_matched(land, from, best, limit, route, to) }
  } by {
    misses_nothing(land, from, best, limit, route, to)
  }

  best
}

// Gives the walk to each square beside `spot` that doesn't yet have one as quick.
fn offer(edit best: List<Walk?>, spot: Spot, walk: Walk) {
  require best.size == grid.spot_count
  claim best.size == grid.spot_count
  claim every next in 0..grid.spot_count {
    if are_adjacent(spot, next) and not arrives_by((old best)[next], walk.minutes) {
      best[next] == walk
    } else {
      best[next] == (old best)[next]
    }
  }

  for next in grid.adjacent(spot) {
    if not arrives_by(best[next], walk.minutes) { best[next] = walk }
  }
}

pub fn arrives_by(walk: Walk?, minutes: Int) -> Bool {
  walk is some(found) and found.minutes <= minutes
}

pub spec fn is_sound(land: Land, from: Spot, walk: Walk?, to: Spot, limit: Int) -> Bool {
  found = walk else return true
  leads(land, from, found.route, to)
    and found.minutes == duration(land, found.route)
    and found.minutes <= limit
}

// The easy walk between two homes, if there is one. It always starts from the earlier spot, so that
// neighbors go by the same path in both directions.
pub fn easy_walk(land: Land, a: Spot, b: Spot) -> Walk? {
  claim is_sound(land, min(a, b), result, max(a, b), 10)

  // Neither of them has an easy walk that's missed, or a quicker one than this.
  claim is_quickest(land, a, result, b, 10) and is_quickest(land, b, result, a, 10)

  proof same_both_ways(land, a, b, easy_minutes)
  quickest_from(land, min(a, b), easy_minutes)[max(a, b)]
}

pub fn are_near(land: Land, a: Spot, b: Spot) -> Bool {
  claim result == has_route(land, a, b, 10)
  claim result == has_route(land, b, a, 10)

  easy_walk(land, a, b) is not none
}

// Whether there's any way to get there in this many minutes.
pub spec fn has_route(land: Land, from: Spot, to: Spot, limit: Int) -> Bool {
  any route: List<Spot> {
    leads(land, from, route, to) and duration(land, route) <= limit
  }
}

// No route within the limit is quicker than this walk, and if there's no walk, there's no route.
pub spec fn is_quickest(land: Land, from: Spot, walk: Walk?, to: Spot, limit: Int) -> Bool {
  every route: List<Spot> {
    if leads(land, from, route, to) and duration(land, route) <= limit {
      walk is some(found) and found.minutes <= duration(land, route)
    }
  }
}

// The search gives the same time from either end, so the map's minutes are those that the circles
// go by.
pub proof fn same_both_ways(land: Land, a: Spot, b: Spot, limit: Limit) {
  claim quickest_from(land, a, limit)[b]?.minutes == quickest_from(land, b, limit)[a]?.minutes

  if quickest_from(land, a, limit)[b] is some(walk) { turns_round(land, a, walk.route, b) }
  if quickest_from(land, b, limit)[a] is some(walk) { turns_round(land, b, walk.route, a) }
}

// If a search with the longest limit finds no walk, there's no way through at all.
pub proof fn longest_is_enough(land: Land, from: Spot, route: [Spot], to: Spot) {
  require leads(land, from, route, to)
  claim quickest_from(land, from, longest_minutes)[to] is not none

  direct = without_loops(route)
  still_leads(land, from, route, to)
  pigeonhole_in_range(direct, spot => spot, 0, grid.spot_count)
}

// Whoever is near with a home on this square is also near with anything else on it.
pub proof fn home_is_no_shortcut(built: Land, cleared: Land, spot: Spot) {
  require built.at(spot) == :home
  require every other: Spot { other == spot or built.at(other) == cleared.at(other) }
  claim every a: Spot {
    every b: Spot {
      if are_near(built, a, b) { are_near(cleared, a, b) }
    }
  }

  prove every a: Spot {
    every b: Spot {
      if are_near(built, a, b) { are_near(cleared, a, b) }
    }
  } by {
    if easy_walk(built, a, b) is some(walk) {
      stays_open(built, cleared, min(a, b), walk.route, max(a, b))
    }
  }
}
