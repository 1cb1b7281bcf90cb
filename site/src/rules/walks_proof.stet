// Why the search in walks.stet misses nothing, and why a walk is the same in both directions.
part of walks

// The best walk to `spot` has been carried on to every square beside it.
spec fn is_crossed(land: Land, best: [Walk?], limit: Int, spot: Spot) -> Bool {
  walk = best.get(spot) else return true
  found = walk else return true
  crossing = land.minutes_to_cross(spot) else return true
  every next in 0..best.size {
    if next < grid.spot_count and are_adjacent(spot, next) and found.minutes + crossing <= limit {
      best[next] is some(onward) and onward.minutes <= found.minutes + crossing
    }
  }
}

// The search has got as far as the spot `upto`, among the walks that take `minute` minutes.
spec fn is_searched(
  land: Land,
  from: Spot,
  best: [Walk?],
  limit: Int,
  minute: Int,
  upto: Int,
) -> Bool {
  best.size == grid.spot_count and every spot in 0..grid.spot_count {
    (if are_adjacent(from, spot) { arrives_by(best[spot], 0) })
      and (if best[spot] is some(walk)
          and (walk.minutes < minute or (walk.minutes == minute and spot < upto)) {
            is_crossed(land, best, limit, spot)
          })
  }
}

spec fn is_matched(
  land: Land,
  from: Spot,
  best: [Walk?],
  limit: Int,
  route: [Spot],
  to: Spot,
) -> Bool {
  if leads(land, from, route, to) and duration(land, route) <= limit {
    to < best.size and best[to] is some(walk) and walk.minutes <= duration(land, route)
  }
}

// A finished search has followed every route to its last square, and then crossed that one too.
proof fn misses_nothing(
  land: Land,
  from: Spot,
  best: [Walk?],
  limit: Int,
  route: [Spot],
  to: Spot,
) {
  require is_searched(land, from, best, limit, limit, 0)
  claim is_matched(land, from, best, limit, route, to)

  if route.last() is some(last) {
    misses_nothing(land, from, best, limit, route[..route.size - 1], last)
  }
}

// A route can be walked backward, in the same time.
proof fn turns_round(land: Land, from: Spot, route: [Spot], to: Spot) {
  require leads(land, from, route, to)
  claim leads(land, to, route.reversed(), from)
  claim duration(land, route.reversed()) == duration(land, route)

  if route.last() is some(last) {
    rest = route[..route.size - 1]
    turns_round(land, from, rest, last)
    starts_earlier(land, to, last, rest.reversed(), from)
  }
}

// A route can be given one more square at its start.
proof fn starts_earlier(land: Land, from: Spot, first: Spot, route: [Spot], to: Spot) {
  require are_adjacent(from, first) and land.minutes_to_cross(first) is not none
  require leads(land, first, route, to)
  claim leads(land, from, [first] + route, to)
  claim duration(land, [first] + route)
    == (land.minutes_to_cross(first) else 0) + duration(land, route)

  if route.last() is some(last) {
    starts_earlier(land, from, first, route[..route.size - 1], last)
  }
}

// The same route, cut short wherever it comes back to a square that it has crossed.
spec fn without_loops(route: [Spot]) -> [Spot] {
  claim result.all_distinct(spot => spot) and result.size <= route.size

  last = route.last() else return []
  rest = without_loops(route[..route.size - 1])
  rest[..(rest.find(last) else rest.size)] + [last]
}

proof fn still_leads(land: Land, from: Spot, route: [Spot], to: Spot) {
  require leads(land, from, route, to)
  claim leads(land, from, without_loops(route), to)

  if route.last() is some(last) {
    still_leads(land, from, route[..route.size - 1], last)
    rest = without_loops(route[..route.size - 1])
    if rest.find(last) is some(visit) { stops_early(land, from, rest, last, visit) }
  }
}

// A route leads to each of the squares that it crosses.
proof fn stops_early(land: Land, from: Spot, route: [Spot], to: Spot, stop: Int) {
  require leads(land, from, route, to) and 0 <= stop < route.size
  claim leads(land, from, route[..stop], route[stop])

  if stop < route.size - 1 {
    stops_early(land, from, route[..route.size - 1], route[route.size - 1], stop)
  }
}

spec fn is_no_slower(before: Land, after: Land) -> Bool {
  every spot: Spot {
    if before.minutes_to_cross(spot) is some(was) {
      after.minutes_to_cross(spot) is some(now) and now <= was
    }
  }
}

proof fn stays_open(before: Land, after: Land, from: Spot, route: [Spot], to: Spot) {
  require is_no_slower(before, after) and leads(before, from, route, to)
  claim leads(after, from, route, to) and duration(after, route) <= duration(before, route)

  if route.last() is some(last) {
    stays_open(before, after, from, route[..route.size - 1], last)
  }
}
