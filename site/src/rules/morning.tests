import ./cast { Person }
import ./helpers { at, lineup }
import ./household { Hour }
import ./neighborhood { Neighborhood }
import ./news { arrives, moves_away, new_hours }

// They're housed in this order along the top row, which faces one long yard.
fn street(people: [Person]) -> Neighborhood {
  var place = Neighborhood(Land.drawn("\n::::::::::"))
  for spot, person in people { place.welcome(person.household(), spot) }
  place
}

test "whoever moves away drops out of the turns, and leaves an empty plot" {
  var place = street([:tigist, :dawit, :zehara])
  place.next_day()
  (leaver, home, turns) = each(
    (Person.tigist, "A1", "Dawit Zehara"),
    (Person.dawit, "B1", "Zehara Tigist"),
    (Person.zehara, "C1", "Dawit Tigist"),
  )
  place.hear([moves_away(leaver)])
  expect lineup(place) == [turns] and place.circles[0].host().hosted_on == 2
  expect place.land.at(at(home)) == :plot and not place.homes.has(at(home))
}

test "a circle of one goes with its household, and news of someone with no home changes nothing" {
  var place = street([:tigist, :bekele])
  place.hear([moves_away(:tigist), moves_away(:hana), arrives(:hirut)])
  expect lineup(place) == ["Bekele"]
}

test "new hours keep a household's place in the turns, if there's still an hour for all" {
  var place = street([:hana, :tigist, :tesfaye])
  place.hear([new_hours(:tigist, [:evening], "Works days")])
  expect lineup(place) == ["Hana Tigist Tesfaye"] and place.circles[0].hour() == :evening
  expect place.member_at(at("B1"))?.household.about == "Works days"
}

test "an hour with each of the others isn't enough, and the leaver is the youngest circle" {
  var place = street([:tigist, :selam, :hana, :almaz])
  place.hear([new_hours(:tigist, [:noon, :evening], "")])
  expect lineup(place) == ["Selam Hana", "Almaz", "Tigist"]
}

test "someone who's alone keeps their circle's age through new hours" {
  var place = street([:tigist, :almaz])
  place.hear([new_hours(:tigist, [:evening], "")])
  expect lineup(place) == ["Tigist", "Almaz"]
}

test "the latest housed looks first, even if the other's circle is younger" {
  var place = street([:tigist, :dawit, :kebede])
  place.hear([new_hours(:dawit, [:evening], "")])
  expect lineup(place) == ["Tigist", "Dawit Kebede"]
}

test "that goes for a later change to the land too" {
  var place = Neighborhood(Land.drawn("..#.\n####"))
  for (person, home) in [(Person.tigist, "A1"), (Person.dawit, "B1"), (Person.kebede, "D1")] {
    place.welcome(person.household(), at(home))
  }

  place.hear([new_hours(:dawit, [:evening], "")])
  expect lineup(place) == ["Tigist", "Kebede", "Dawit"]
  place.rebuild(at("C1"), :gate)
  expect lineup(place) == ["Tigist", "Dawit Kebede"]
}

test "nobody looks again until all the news is in" {
  var place = street([:tigist, :dawit, :kebede, :bekele, :hirut])
  place.hear([new_hours(:dawit, [:noon, :evening], ""), new_hours(:tigist, [:noon], "")])
  expect lineup(place) == ["Bekele Hirut Tigist", "Dawit Kebede"]
}

test "whoever comes back to a circle has a newcomer's place in its turns" {
  var place = street([:tigist, :dawit, :zehara, :selam])
  for _ in 0..3 { place.next_day() }
  place.hear([new_hours(:zehara, [:evening], "")])
  expect lineup(place) == ["Selam Tigist Dawit", "Zehara"]
  place.next_day()
  place.hear([new_hours(:zehara, [:morning], "")])
  expect lineup(place) == ["Tigist Zehara Dawit Selam"]
}

// A slow model of a street's mornings, from the ticket's words. A household is known by its place
// on the street, and a seat says whether it has had a turn in its circle.
type Seat { home: Int, has_hosted: Bool }
type Model { circles: List<List<Seat>>, free: List<List<Hour>> }

fn Model.share_an_hour(self, seats: [Seat]) -> Bool {
  Hour.all.any(hour => seats.all(seat => @free[seat.home].has(hour)))
}

fn Model.circle_of(self, home: Int) -> Size? {
  @circles.find_where(seats => seats.any(seat => seat.home == home))
}

fn Model.drop(edit self, home: Int) {
  for edit seats in @circles { seats.retain(seat => seat.home != home) }
  @circles.retain(seats => not seats.is_empty())
}

fn Model.look_again(edit self, home: Int) {
  own = @circle_of(home) else return
  if @circles[own].size > 1 { return }
  seat = Seat { home, has_hosted: false }
  for size in 1..5 {
    for i, seats in copy @circles {
      if i == own or seats.size != size or not @share_an_hour(seats + [seat]) { continue }
      guests = (seats[1..] + [seat]).sorted_by(it => it.has_hosted)
      @circles[i] = seats[..1] + guests
      @circles.remove(own)
      return
    }
  }
}

const neighbors: [Person] = [:tigist, :selam, :kebede, :hana, :dawit, :lensa, :ayelech, :zehara]

type Home = Int where 0 <= it < 8
type Event = one_hour(Hour) | two_hours(Hour, Hour) | leaves
type Events = List<(Home, Event)> where it.size <= 3

test "any news leaves the turns as the model has them, and parts nobody else" (days: List<Events>) {
  var place = street(neighbors)
  var model = Model {
    circles: place.circles.map(circle => {
      circle.members.map(member => Seat { home: member.spot, has_hosted: member == circle.host() })
    }),
    free: neighbors.map(person => person.household().free),
  }

  for events in days {
    for edit seats in model.circles { seats.push(seats.remove(0)) }
    var items = List<News>()
    for (home, event) in events {
      free: List<Hour> = match event {
        :one_hour(hour) => [hour]
        :two_hours(one, other) => [one, other]
        :leaves => {
          items.push(moves_away(neighbors[home]))
          model.drop(home)
          continue
        }
      }

      items.push(new_hours(neighbors[home], free, ""))
      model.free[home] = free
      if model.circle_of(home) is some(own) and not model.share_an_hour(model.circles[own]) {
        model.drop(home)
        model.circles.push([Seat { home, has_hosted: false }])
      }
    }

    for home in reverse 0..neighbors.size { model.look_again(home) }
    for edit seats in model.circles { seats[0].has_hosted = true }

    yesterday = copy place.circles
    place.next_day()
    place.hear(items)
    expect lineup(place)
      == model.circles.map(seats => seats.map(seat => Text(neighbors[seat.home].called)).join(" "))
    for circle in yesterday {
      unnamed = circle.members.filter(member => not events.any(((home, _)) => home == member.spot))
      expect unnamed.all(member => place.circle_of(member.spot)?.has(unnamed[0].spot) == true)
    }
  }
}
