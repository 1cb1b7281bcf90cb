// Why a diary that was really written passes the check on its names.
part of diary

pub proof fn true_entry_names_no_stranger(entry: Entry, game: Game) {
  require entry.is_true_of(game)

  spec people = calendar.everyone(game.chapter)
  claim entry.is_about(people)

  hosts_are_no_strangers(game.chapter, game.place.day, game.place.circles)
  prove are_among(entry.hosts, people)
  prove are_among(entry.alone, people)
  prove every person in calendar.newcomers_by(game.chapter, game.place.day) { people.has(person) }
  prove every household: Household {
    if game.is_waiting(household) {
      any person in people { person.called == household.name }
    }
  }

  prove every name in entry.waiting {
    any person in people { person.called == name }
  } by {
    prove entry.waiting.has(name)
    prove any household: Household { game.is_waiting(household) and household.name == name }
  }
}

proof fn hosts_are_no_strangers(chapter: Chapter, day: Day, circles: [Circle]) {
  require fitting.are_all_expected(chapter, day, circles)
  claim every circle in circles {
    any person in calendar.everyone(chapter) { person.called == circle.members[0].household.name }
  } by {
    is_no_stranger(chapter, day, circle.members[0].household, circle.members[0].spot)
  }
}

proof fn is_no_stranger(chapter: Chapter, day: Day, household: Household, spot: Spot) {
  require fitting.may_live_at(chapter, day, household, spot)

  spec people = calendar.everyone(chapter)
  claim any person in people { person.called == household.name }

  prove every person in calendar.newcomers_by(chapter, day) { people.has(person) }
  prove every resident in opening.of(chapter).residents { people.has(resident.person) }
}
