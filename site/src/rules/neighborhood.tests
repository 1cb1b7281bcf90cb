import ./helpers { at, free_at, lineup }
import ./household { Hour }

fn settled(drawing: Str, arrivals: [(Str, Str, Hour)]) -> Neighborhood {
  var place = Neighborhood(Land.drawn(drawing))
  for (name, spot, hour) in arrivals { place.welcome(free_at(name, [hour]), at(spot)) }
  place
}

test "neighbors with no hour in common each drink alone" {
  place = settled("", [("A", "A1", :noon), ("B", "B1", :evening)])
  expect place.drinking_alone().map(member => member.household.name) == ["A", "B"]
}

test "a newcomer has to be near every member, and not just one" {
  place = settled("", [("A", "A1", :noon), ("B", "D1", :noon), ("C", "G1", :noon)])
  expect lineup(place) == ["A B", "C"]
}

test "a newcomer joins the smallest circle that suits them, even if another is nearer" {
  var place = settled("", [("A", "A1", :noon), ("B", "B1", :noon), ("C", "E2", :evening)])
  place.welcome(free_at("N", [:noon, :evening]), at("A2"))
  expect lineup(place) == ["A B", "C N"]
}

test "between circles of the same size, the older one wins" {
  var place = settled("", [("A", "A1", :evening), ("B", "C1", :noon)])
  place.welcome(free_at("N", [:noon, :evening]), at("C2"))
  expect lineup(place) == ["A N", "B"]
}

test "a sixth neighbor starts a circle of their own" {
  var place = Neighborhood(Land.drawn("\n::::::"))
  for spot in 0..6 { place.welcome(free_at("{spot}", [:noon]), spot) }
  expect lineup(place) == ["0 1 2 3 4", "5"]
}

test "a home that would stand in the way of a circle is refused" {
  var place = settled("...\n###", [("A", "A1", :noon), ("B", "C1", :noon)])
  expect place.welcome(free_at("N", [:noon]), at("B1")) fails WouldSplit { .. }
  expect lineup(place) == ["A B"] and place.land.at(at("B1")) == :grass
}

test "each day the pot moves on in every circle" {
  var place = settled("", [("A", "A1", :noon), ("B", "B1", :noon), ("C", "N9", :noon)])
  place.next_day()
  expect place.day == 2 and lineup(place) == ["B A", "C"]
}

const fenced = ".#.\n.#.\n.#."

test "a new gate brings together two who drank alone" {
  var place = settled(fenced, [("A", "A1", :noon), ("B", "C1", :noon)])
  expect lineup(place) == ["A", "B"]
  place.rebuild(at("B1"), :gate)
  expect lineup(place) == ["A B"]
}

test "a gate can't be closed on a circle, until there's another way through" {
  var place = settled("./.\n.#.\n.#.", [("A", "A1", :noon), ("B", "C1", :noon)])
  expect place.rebuild(at("B1"), :fence) fails WouldSplit { .. }
  place.rebuild(at("B2"), :gate)
  place.rebuild(at("B1"), :fence)
  expect lineup(place) == ["A B"]
}

test "two who are alone choose each other over a larger circle" {
  var place = settled("..#.\n::#:\n::#:\n..#.", [
    ("A", "A1", :noon), ("B", "B1", :noon), ("D", "A4", :evening),
  ])
  place.welcome(free_at("C", [:noon, :evening]), at("D1"))
  expect lineup(place) == ["A B", "D", "C"]
  place.rebuild(at("C2"), :gate)
  expect lineup(place) == ["A B", "D C"]
}

test "when one gate suits two who are alone, the later to arrive looks first" {
  var place = Neighborhood(Land.drawn(".#:.\n##:."))
  place.welcome(free_at("A", [:noon, :evening]), at("A1"))
  place.welcome(free_at("B", [:noon]), at("D1"))
  place.welcome(free_at("C", [:evening]), at("D2"))
  place.rebuild(at("B1"), :gate)
  expect lineup(place) == ["A C", "B"]
}

test "two circles stay apart, even when a gate would let them be one" {
  var place = settled("::#::\n::#::\n#####", [
    ("A", "A1", :noon), ("B", "A2", :noon), ("C", "E1", :noon), ("D", "E2", :noon),
  ])
  place.rebuild(at("C1"), :gate)
  place.rebuild(at("C2"), :gate)
  expect [at("A1"), at("A2")].all(
    a => [at("E1"), at("E2")].all(b => walks.are_near(place.land, a, b))
  )
  expect lineup(place) == ["A B", "C D"]
}

test "nobody who has company is moved out" {
  var place = settled("", [("A", "A1", :noon), ("B", "B1", :noon)])
  place.move_out(at(each("A1", "B1", "C1")), :plot)
  expect lineup(place) == ["A B"] and place.land.count(:plot) == 0
}

test "moving out clears the way for those who stay" {
  var place = settled("...\n###", [("A", "A1", :noon), ("N", "B1", :evening), ("B", "C1", :noon)])
  expect lineup(place) == ["A", "N", "B"]
  place.move_out(at("B1"), :plot)
  expect lineup(place) == ["A B"] and place.land.at(at("B1")) == :plot
}

// The steps are kept to one corner of the map, so that people often get in each other's way.
type Coordinate = Int where 0 <= it < 7
type Step = arrive(Hour, Hour) | build(Square) | leave | sleep

test "nobody is left alone while a circle would suit them" (
  steps: List<(Coordinate, Coordinate, Step)>,
) {
  var place = Neighborhood(Land.drawn(""))
  for (x, y, step) in steps {
    spot = y * grid.columns + x
    is_home = place.land.at(spot) == :home
    {
      match step {
        :arrive(one, other) if not is_home => place.welcome(free_at("", [one, other]), spot)
        :build(square) if not is_home and square != :home => place.rebuild(spot, square)
        :leave => place.move_out(spot, :grass)
        else => place.next_day()
      }
    } catch _ {
      continue
    }

    for alone in place.drinking_alone() {
      expect not place.circles.any(circle => suits(circle, place.land, alone.household, alone.spot))
    }

    // A save from before the seasons relies on this, since it doesn't list the homes.
    lone_homes = place.drinking_alone().map(member => member.spot)
    expect lone_homes == place.homes.filter(home => lone_homes.has(home))
  }
}
