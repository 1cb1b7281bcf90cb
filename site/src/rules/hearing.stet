// What README.md says of a morning's news. Morning.hear is proved against this, so keep the two
// apart.
import ./circle { Circle, Member }
import ./fitting { have_one_home_each }
import ./grid { Spot }
import ./household { Hour, Household }
import ./land { Land, Square }
import ./morning { Morning }
import ./neighborhood { Neighborhood }
import ./news { News, outcome_of }
import ./regrouping { have_looked, lives_at }

part hearing_proof

// The news has come in order, and then those who are alone have looked again.
pub spec fn is_after_news(before: Neighborhood, after: Neighborhood, items: [News]) -> Bool {
  after.day == before.day and any heard: Morning {
    has_heard_all(Morning(before), heard, items)
      and after.land == heard.land
      and after.homes == heard.homes
      and have_looked(heard.circles, after.circles, after.land, after.homes, 0)
  }
}

pub spec fn has_heard_all(before: Morning, after: Morning, items: [News]) -> Bool {
  last = items.last() else return after == before
  any earlier: Morning {
    has_heard_all(before, earlier, items[..items.size - 1]) and has_heard(earlier, after, last)
  }
}

pub spec fn has_heard(before: Morning, after: Morning, item: News) -> Bool {
  is_housed = any circle in before.circles {
    any member in circle.members { member.household.name == item.person.called }
  }

  if not is_housed { return after == before }
  any index, circle in before.circles {
    any position, member in circle.members {
      member.household.name == item.person.called and match item.change {
        :arrives => after == before
        :new_hours(free, about) => has_new_hours(before, after, index, position, Household {
          ..member.household,
          about,
          free,
        })
        :moves_away => has_moved_away(before, after, index, position)
      }
    }
  }
}

// The member stays if they all still share an hour, and otherwise becomes the youngest circle.
pub spec fn has_new_hours(
  before: Morning,
  after: Morning,
  index: Size,
  position: Size,
  household: Household,
) -> Bool {
  require index < before.circles.size and position < before.circles[index].members.size

  circle = before.circles[index]
  member = Member { ..circle.members[position], household }
  members = circle.members.with_item_at(position, member)
  stays = any hour: Hour {
    every other in members { other.household.free.has(hour) }
  }

  after.land == before.land
    and after.homes == before.homes
    and index < after.circles.size
    and if stays {
      after.circles[index].members == members
        and after.circles[index].noted_due_hosted_on == circle.noted_due_hosted_on
        and after.circles == before.circles.with_item_at(index, after.circles[index])
    } else {
      after.circles[index].has_lost(circle, position)
        and after.circles
          == before.circles.with_item_at(index, after.circles[index])
            + [Circle.of_one(household, member.spot, before.day)]
    }
}

// The member's home is an empty plot, and if they were alone, their circle has gone too.
pub spec fn has_moved_away(before: Morning, after: Morning, index: Size, position: Size) -> Bool {
  require index < before.circles.size and position < before.circles[index].members.size

  circle = before.circles[index]
  spot = circle.members[position].spot
  after.land == before.land.with_square(spot, :plot)
    and after.homes == before.homes.filter(home => home != spot)
    and if circle.members.size == 1 {
      after.circles == before.circles.without(index)
    } else {
      index < after.circles.size
        and after.circles[index].has_lost(circle, position)
        and after.circles == before.circles.with_item_at(index, after.circles[index])
    }
}

// What news must never do: part two households that it doesn't name.
pub spec fn parts_no_others(before: [Circle], after: [Circle], items: [News]) -> Bool {
  every a: Household {
    every b: Household {
      if are_together(before, a, b) and not is_named(items, a) and not is_named(items, b) {
        are_together(after, a, b)
      }
    }
  }
}

pub spec fn is_named(items: [News], household: Household) -> Bool {
  any item in items { item.person.called == household.name }
}

pub spec fn are_together(circles: [Circle], a: Household, b: Household) -> Bool {
  any circle in circles { is_in(circle, a) and is_in(circle, b) }
}

pub spec fn is_in(circle: Circle, household: Household) -> Bool {
  any member in circle.members { member.household == household }
}

// Everyone is as the news leaves them, and lives where they did unless they've moved away.
pub spec fn are_outcomes(before: [Circle], after: [Circle], items: [News]) -> Bool {
  every household: Household {
    every spot: Spot {
      lives_at(after, household, spot) == any earlier: Household {
        lives_at(before, earlier, spot) and outcome_of(items, earlier) == household
      }
    }
  }
}

// The same, for one piece of news.
pub spec fn is_outcome(before: [Circle], after: [Circle], item: News) -> Bool {
  every household: Household {
    every spot: Spot {
      lives_at(after, household, spot) == any earlier: Household {
        lives_at(before, earlier, spot) and item.outcome(earlier) == household
      }
    }
  }
}

// The only squares to change are homes, which are now plots.
pub spec fn only_clears_homes(before: Land, after: Land) -> Bool {
  (every spot: Spot {
    after.at(spot) == before.at(spot) or (before.at(spot) == :home and after.at(spot) == :plot)
  })
    and every square: Square {
      square is :home | :plot or after.count(square) == before.count(square)
    }
}

pub spec fn parts_nobody(before: [Circle], after: [Circle]) -> Bool {
  every a: Household {
    every b: Household {
      if are_together(before, a, b) { are_together(after, a, b) }
    }
  }
}
