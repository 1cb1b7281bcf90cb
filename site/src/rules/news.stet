// The things that happen to a household in a season.
import ./cast { Person }
import ./household { Hour, Household }

pub type Hours = List<Hour> where not it.is_empty()
pub type Change = arrives | new_hours(free: Hours, about: Text) | moves_away
pub data News { person: Person, change: Change }

pub fn arrives(person: Person) -> News { News { person, change: :arrives } }
pub fn moves_away(person: Person) -> News { News { person, change: :moves_away } }

pub fn new_hours(person: Person, free: Hours, about: Str) -> News {
  News { person, change: :new_hours(free, about) }
}

// A household as this news leaves it, or none if it has moved away.
pub fn News.outcome(self, household: Household) -> Household? {
  if household.name != @person.called { return household }
  match @change {
    :arrives => household
    :new_hours(free, about) => Household { ..household, about, free }
    :moves_away => none
  }
}

// A household as all this news leaves it, taken in order.
pub fn outcome(items: [News], household: Household) -> Household? {
  claim result == outcome_of(items, household)
  claim never panics

  var now: Household? = household
  for i, item in items {
    invariant now == outcome_of(items[..i], household)

    now = if now is some(earlier) { item.outcome(earlier) } else { none }
  }

  now
}

pub spec fn outcome_of(items: [News], household: Household) -> Household? {
  claim if result is some(now) { now.name == household.name }
  claim (result is none) == any item in items {
    item.change == :moves_away and item.person.called == household.name
  }

  last = items.last() else return household
  last.outcome(try outcome_of(items[..items.size - 1], household))
}
