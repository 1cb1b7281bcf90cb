import ./cast { Person }
import ./helpers { at, lineup }
import ./neighborhood { Neighborhood }
import ./news { arrives, moves_away, new_hours }

// They're housed in this order along the top row, which faces one long yard.
fn street(people: [Person]) -> Neighborhood {
  var place = Neighborhood(Land.drawn("\n::::::::::"))
  for spot, person in people { place.welcome(person.household(), spot) }
  place
}

test "whoever moves away drops out of the turns, and leaves an empty plot" {
  var place = street([:tigist, :dawit, :zehara])
  place.next_day()
  (leaver, home, turns) = each(
    (Person.tigist, "A1", "Dawit Zehara"),
    (Person.dawit, "B1", "Zehara Tigist"),
    (Person.zehara, "C1", "Dawit Tigist"),
  )
  place.hear([moves_away(leaver)])
  expect lineup(place) == [turns] and place.circles[0].host().hosted_on == 2
  expect place.land.at(at(home)) == :plot and not place.homes.has(at(home))
}

test "a circle of one goes with its household, and news of someone with no home changes nothing" {
  var place = street([:tigist, :bekele])
  place.hear([moves_away(:tigist), moves_away(:hana), arrives(:hirut)])
  expect lineup(place) == ["Bekele"]
}

test "new hours keep a household's place in the turns, if there's still an hour for all" {
  var place = street([:hana, :tigist, :tesfaye])
  place.hear([new_hours(:tigist, [:evening], "Works days")])
  expect lineup(place) == ["Hana Tigist Tesfaye"] and place.circles[0].hour() == :evening
  expect place.member_at(at("B1"))?.household.about == "Works days"
}

test "an hour with each of the others isn't enough, and the leaver is the youngest circle" {
  var place = street([:tigist, :selam, :hana, :almaz])
  place.hear([new_hours(:tigist, [:noon, :evening], "")])
  expect lineup(place) == ["Selam Hana", "Almaz", "Tigist"]
}

test "someone who's alone keeps their circle's age through new hours" {
  var place = street([:tigist, :almaz])
  place.hear([new_hours(:tigist, [:evening], "")])
  expect lineup(place) == ["Tigist", "Almaz"]
}

test "the latest housed looks first, even if the other's circle is younger" {
  var place = street([:tigist, :dawit, :kebede])
  place.hear([new_hours(:dawit, [:evening], "")])
  expect lineup(place) == ["Tigist", "Dawit Kebede"]
}

test "that goes for a later change to the land too" {
  var place = Neighborhood(Land.drawn("..#.\n####"))
  for (person, home) in [(Person.tigist, "A1"), (Person.dawit, "B1"), (Person.kebede, "D1")] {
    place.welcome(person.household(), at(home))
  }

  place.hear([new_hours(:dawit, [:evening], "")])
  expect lineup(place) == ["Tigist", "Kebede", "Dawit"]
  place.rebuild(at("C1"), :gate)
  expect lineup(place) == ["Tigist", "Dawit Kebede"]
}

test "nobody looks again until all the news is in" {
  var place = street([:tigist, :dawit, :kebede, :bekele, :hirut])
  place.hear([new_hours(:dawit, [:noon, :evening], ""), new_hours(:tigist, [:noon], "")])
  expect lineup(place) == ["Bekele Hirut Tigist", "Dawit Kebede"]
}

test "whoever comes back to a circle has a newcomer's place in its turns" {
  var place = street([:tigist, :dawit, :zehara, :selam])
  for _ in 0..3 { place.next_day() }
  place.hear([new_hours(:zehara, [:evening], "")])
  expect lineup(place) == ["Selam Tigist Dawit", "Zehara"]
  place.next_day()
  place.hear([new_hours(:zehara, [:morning], "")])
  expect lineup(place) == ["Tigist Zehara Dawit Selam"]
}
