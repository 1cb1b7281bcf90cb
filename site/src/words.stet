// The sentences in which the page explains itself.
import ./rules/circle { Member }
import ./rules/household { Hour, Household }
import ./rules/neighborhood { Neighborhood }
import ./rules/news { News }
import ./rules/obstacles { obstacle }

// Gives "A", "A and B" or "A, B and C".
pub fn listed(items: [Text], conjunction: Str = "and") -> Text {
  if items.size < 2 { return items.join("") }
  "{items[..items.size - 1].join(", ")} {conjunction} {items[items.size - 1]}"
}

pub fn names(members: [Member]) -> Text { listed(members.map(member => member.household.name)) }

pub fn free_hours(household: Household, conjunction: Str = "and") -> Text {
  listed(household.free.map(hour => Text(hour.phrase)), conjunction)
}

pub fn headline(item: News) -> Text {
  match item.change {
    :arrives => "{item.person.called} arrives"
    :new_hours(free, _) =>
      "{item.person.called} is now free only {listed(free.map(hour => Text(hour.phrase)))}"
    :moves_away => "{item.person.called} moves away"
  }
}

pub fn lonely_cups(count: Int) -> Text { count.with_noun("lonely cup", "lonely cups") }

pub fn why_alone(place: Neighborhood, alone: Member) -> Text {
  match obstacle(place, alone) {
    :no_shared_hour => "Needs a neighbor who can meet {free_hours(alone.household, "or")}."
    :full(host) => "{host.household.name}'s circle would suit, but it's full."
    :too_far(other, minutes) => "{other.household.name} has time, but is {minutes} minutes away."
    :cut_off(other) => "{other.household.name} has time, but there's no way through."
  }
}

expect listed([]) == "" and listed(["A"]) == "A" and listed(["A", "B", "C"]) == "A, B and C"
