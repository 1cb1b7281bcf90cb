import ./helpers { free_at }

fn names(circle: Circle) -> Text {
  circle.members.map(member => member.household.name).join(" ")
}

fn noon_circle(names: [Str]) -> Circle {
  require 1 <= names.size <= max_size

  var circle = Circle.of_one(free_at(names[0], [:noon]), 0, 1)
  for spot in 1..names.size { circle.welcome(free_at(names[spot], [:noon]), spot) }
  circle
}

test "a circle meets at the first hour that's free for everyone" {
  var circle = Circle.of_one(free_at("A", [:evening, :morning, :noon]), 0, 1)
  expect circle.hour() == :morning
  circle.welcome(free_at("B", [:noon, :afternoon, :evening]), 1)
  expect circle.hour() == :noon
  circle.welcome(free_at("C", [:morning, :evening]), 2)
  expect circle.hour() == :evening
}

test "an hour with each member isn't enough, unless it's the same hour" {
  var circle = Circle.of_one(free_at("A", [:morning, :noon]), 0, 1)
  circle.welcome(free_at("B", [:noon, :evening]), 1)
  expect not circle.has_time_for(free_at("C", [:morning, :evening]))
}

test "the pot goes round in the order in which people joined" {
  var circle = noon_circle(["A", "B", "C"]), hosts = ""
  for day in 2..=7 {
    circle.pass_the_pot(day)
    hosts += circle.host().household.name
  }

  expect hosts == "BCABCA"
}

test "a newcomer hosts before anyone has a second turn" {
  var circle = noon_circle(["A", "B", "C"])
  circle.pass_the_pot(2)
  circle.welcome(free_at("N", [:noon]), 9)
  expect names(circle) == "B C N A"
}

test "a circle knows when whoever is due last had guests" {
  var circle = noon_circle(["A"])
  circle.pass_the_pot(2)
  circle.welcome(free_at("B", [:noon]), 1)
  expect (circle.noted_due_hosted_on else 0) == 0
  circle.pass_the_pot(3)
  expect names(circle) == "B A" and circle.noted_due_hosted_on == 0
  circle.pass_the_pot(4)
  expect names(circle) == "A B" and circle.noted_due_hosted_on == 2
  circle.see_off(0)
  circle.pass_the_pot(5)
  expect names(circle) == "B" and circle.noted_due_hosted_on == 3
}

// This keeps a diary of the hosts, and doesn't look at the dates that the circle keeps.
test "between two turns of one host, everyone else has one" (is_arrival: List<Bool>) {
  var circle = noon_circle(["A"]), diary: List<Spot> = [0]
  for arrives in is_arrival {
    if arrives and not circle.is_full() {
      circle.welcome(free_at("N", [:noon]), circle.members.size)
      continue
    }

    circle.pass_the_pot(diary.size + 1)
    host = circle.host().spot
    if diary.find_last_where(spot => spot == host) is some(last_turn) {
      expect circle.members.all(member => diary[last_turn..].has(member.spot))
    }

    diary.push(host)
  }
}
