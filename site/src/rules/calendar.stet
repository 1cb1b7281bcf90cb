// Who belongs in a chapter on a given day, and with what hours. Outside a season there's no news,
// so the answers are the same on every day.
import ./cast { Person }
import ./chapters { Chapter }
import ./circle { Day }
import ./household { Household }
import ./news { News }

part calendar_proof

pub fn news_on(chapter: Chapter, day: Day) -> List<News> {
  chapter.plan().calendar.get(day - 1) else []
}

// The news of this day and all those before it.
fn news_by(chapter: Chapter, day: Day) -> List<News> {
  claim every item: News {
    result.has(item) == any i, items in chapter.plan().calendar { i < day and items.has(item) }
  }

  claim never panics

  days = chapter.plan().calendar
  days[..min(day, days.size)].flat_map(items => items)
}

// Those who have come to look for a home by this day, including any who have since moved away.
pub fn newcomers_by(chapter: Chapter, day: Day) -> List<Person> {
  claim never panics
  claim every person: Person {
    result.has(person)
      == (chapter.plan().newcomers.has(person)
        or news_by(chapter, day).has(News { person, change: :arrives }))
  }

  chapter.plan().newcomers
    + news_by(chapter, day).filter(item => item.change == :arrives).map(item => item.person)
}

// All who are ever in the chapter, in the order in which they come.
pub fn everyone(chapter: Chapter) -> List<Person> {
  spec plan = chapter.plan()
  claim every person: Person {
    result.has(person)
      == (plan.residents.has(person)
        or plan.newcomers.has(person)
        or any items in plan.calendar { items.has(News { person, change: :arrives }) })
  }

  claim never panics

  prove every item: News {
    news_by(chapter, Int.max_value()).has(item) == any items in plan.calendar { items.has(item) }
  }

  chapter.plan().residents + newcomers_by(chapter, Int.max_value())
}

// Someone's household as it is on this day, or none if they've moved away.
pub fn household_on(chapter: Chapter, day: Day, person: Person) -> Household? {
  claim result == news.outcome_of(news_by(chapter, day), person.household())
  claim if result is some(household) { household.name == person.called }
  claim never panics

  news.outcome(news_by(chapter, day), person.household())
}

// The households of the newcomers who have come by this day, and haven't moved away.
pub fn newcomers_here(chapter: Chapter, day: Day) -> List<Household> {
  claim every household: Household {
    result.has(household) == any person in newcomers_by(chapter, day) {
      household_on(chapter, day, person) == household
    }
  }

  people = newcomers_by(chapter, day)
  var here = List<Household>()
  for i, person in people {
    invariant every household: Household {
      here.has(household)
        == any earlier in people[..i] { household_on(chapter, day, earlier) == household }
    }

    here.push(household_on(chapter, day, person) else continue)
  }

  here
}

// The line about them is left out, so that it can be reworded without losing anyone's saved game.
pub fn heads(chapter: Chapter, day: Day, person: Person, household: Household) -> Bool {
  claim result
    == (household_on(chapter, day, person) is some(own)
      and Household { ..household, about: own.about } == own)

  claim never panics

  own = household_on(chapter, day, person) else return false
  household.name == own.name and household.free == own.free
}
