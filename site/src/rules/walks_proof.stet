// Why the search in walks.stet misses nothing.
part of walks

// The best walk to `spot` has been carried on to every square beside it.
spec fn is_crossed(land: Land, best: [Walk?], limit: Int, spot: Spot) -> Bool {
  walk = best.get(spot) else return true
  found = walk else return true
  crossing = land.minutes_to_cross(spot) else return true
  every next in 0..best.size {
    if next < grid.spot_count and are_adjacent(spot, next) and found.minutes + crossing <= limit {
      best[next] is some(onward) and onward.minutes <= found.minutes + crossing
    }
  }
}

// The search has got as far as the spot `upto`, among the walks that take `minute` minutes.
spec fn is_searched(
  land: Land,
  from: Spot,
  best: [Walk?],
  limit: Int,
  minute: Int,
  upto: Int,
) -> Bool {
  best.size == grid.spot_count and every spot in 0..grid.spot_count {
    (if are_adjacent(from, spot) { arrives_by(best[spot], 0) })
      and (if best[spot] is some(walk)
          and (walk.minutes < minute or (walk.minutes == minute and spot < upto)) {
            is_crossed(land, best, limit, spot)
          })
  }
}

spec fn is_matched(
  land: Land,
  from: Spot,
  best: [Walk?],
  limit: Int,
  route: [Spot],
  to: Spot,
) -> Bool {
  if leads(land, from, route, to) and duration(land, route) <= limit {
    to < best.size and best[to] is some(walk) and walk.minutes <= duration(land, route)
  }
}

// A finished search has followed every route to its last square, and then crossed that one too.
proof fn misses_nothing(
  land: Land,
  from: Spot,
  best: [Walk?],
  limit: Int,
  route: [Spot],
  to: Spot,
) {
  require is_searched(land, from, best, limit, limit, 0)
  claim is_matched(land, from, best, limit, route, to)

  if route.last() is some(last) {
    misses_nothing(land, from, best, limit, route[..route.size - 1], last)
  }
}
