// Why each day's people follow from those of the day before.
part of calendar

pub proof fn news_adds_up(chapter: Chapter, day: Day, next: Day) {
  require next == day + 1
  claim news_by(chapter, next) == news_by(chapter, day) + news_on(chapter, next)

  spec days = chapter.plan().calendar
  if day < days.size {
    prove days[..next] == days[..day] + [days[day]]
    flat_map_join(days[..day], [days[day]], items => items)
  }
}

proof fn outcomes_add_up(first: [News], second: [News], household: Household) {
  claim news.outcome_of(first + second, household)
    == if news.outcome_of(first, household) is some(between) {
      news.outcome_of(second, between)
    } else {
      none
    }

  if second.size > 0 { outcomes_add_up(first, second[..second.size - 1], household) }
}

// The line about a household has no bearing on what becomes of it.
proof fn outcomes_ignore_the_line(items: [News], a: Household, b: Household) {
  require a.name == b.name and a.free == b.free
  claim news.outcome_of(items, a)?.free == news.outcome_of(items, b)?.free

  if items.size > 0 { outcomes_ignore_the_line(items[..items.size - 1], a, b) }
}

pub proof fn still_heads(
  chapter: Chapter,
  day: Day,
  next: Day,
  person: Person,
  household: Household,
) {
  require next == day + 1 and heads(chapter, day, person, household)
  claim if news.outcome_of(news_on(chapter, next), household) is some(now) {
    heads(chapter, next, person, now)
  } else {
    household_on(chapter, next, person) is none
  }

  news_adds_up(chapter, day, next)
  outcomes_add_up(news_by(chapter, day), news_on(chapter, next), person.household())
  if household_on(chapter, day, person) is some(own) {
    outcomes_ignore_the_line(news_on(chapter, next), own, household)
  }
}

// Nobody who has come is forgotten, and nobody who has moved away comes back.
pub proof fn is_for_good(chapter: Chapter, day: Day, next: Day, person: Person) {
  require next == day + 1
  claim if newcomers_by(chapter, day).has(person) { newcomers_by(chapter, next).has(person) }
  claim if household_on(chapter, day, person) is none {
    household_on(chapter, next, person) is none
  }

  news_adds_up(chapter, day, next)
}
