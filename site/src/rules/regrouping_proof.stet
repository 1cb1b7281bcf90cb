// Why one round of looking is enough, and harms nobody.
part of regrouping

// The household that was alone at `index` has moved to the circle at `chosen`, which is now
// `joined`.
proof fn joining_regroups(
  before: [Circle],
  after: [Circle],
  index: Int,
  chosen: Int,
  joined: Circle,
) {
  require 0 <= index < before.size and 0 <= chosen < before.size and index != chosen

  spec newcomer = Member { ..before[index].host(), hosted_on: 0 }

  require before[index].is_alone() and not joined.is_alone()
  require has_grown(before[chosen], joined) and joined.members.has(newcomer)
  require every member in joined.members {
    member == newcomer or before[chosen].members.has(member)
  }

  require after == before.with_item_at(chosen, joined).without(index)

  claim keeps_company(before, after) and merges_none(before, after)
  claim has_same_households(before, after) and only_grows(before, after)

  prove every i, circle in before {
    i == index or i == chosen or after[if i < index { i } else { i - 1 }] == circle
  }

  prove every circle in after { circle == joined or before.has(circle) }
  prove every circle in before {
    gains_only_the_lonely(before, circle, circle) and has_grown(circle, circle)
  }
}

proof fn regroups_twice(first: [Circle], second: [Circle], third: [Circle]) {
  require is_regrouped(first, second) and is_regrouped(second, third)
  claim is_regrouped(first, third)

  prove every spot: Spot {
    if drinks_alone(second, spot) { drinks_alone(first, spot) }
  }

  prove every circle in third {
    any earlier in first { gains_only_the_lonely(first, earlier, circle) }
  }
}

// A circle that didn't suit someone won't suit them once it has grown.
pub proof fn stay_unsuited(before: [Circle], after: [Circle], land: Land) {
  require only_grows(before, after)
  claim every circle in after {
    if is_overlooked(circle, after, land) { is_overlooked(circle, before, land) }
  }

  prove every circle in after {
    every grown in after {
      every earlier in before {
        if has_grown(earlier, grown)
            and suits(grown, land, circle.host().household, circle.host().spot) {
          suits(earlier, land, circle.host().household, circle.host().spot)
        }
      }
    }
  }
}

// Nor will it on land that brings nobody nearer.
pub proof fn stay_unsuited_on(circles: [Circle], before: Land, after: Land) {
  require every a: Spot {
    every b: Spot {
      if are_near(after, a, b) { are_near(before, a, b) }
    }
  }

  claim every circle in circles {
    if is_overlooked(circle, circles, after) { is_overlooked(circle, circles, before) }
  }
}

// Two who are alone suit each other or neither does, so a newcomer who found no circle has nothing
// to offer either.
pub proof fn suit_each_other(circles: [Circle], newcomer: Circle, land: Land) {
  require newcomer.is_alone() and not is_overlooked(newcomer, circles, land)
  require every circle in circles { not is_overlooked(circle, circles, land) }
  claim every circle in circles + [newcomer] {
    not is_overlooked(circle, circles + [newcomer], land)
  }
}

// Passing the pot changes the turns, and not who's in which circle.
pub proof fn a_day_changes_nobody(before: [Circle], after: [Circle], land: Land, today: Day) {
  require after.size == before.size
    and every i, circle in before { after[i].follows(circle, today) }
  claim has_same_households(before, after)
  claim every i, circle in before {
    if is_overlooked(after[i], after, land) { is_overlooked(circle, before, land) }
  }

  prove every i, circle in before { has_same_members(circle, after[i]) }

  prove every i, circle in before {
    every household: Household {
      every spot: Spot {
        if suits(after[i], land, household, spot) { suits(circle, land, household, spot) }
      }
    }
  }
}

spec fn has_same_members(a: Circle, b: Circle) -> Bool {
  a.members.size == b.members.size
    and (every one in a.members {
      any other in b.members { is_same(one, other) }
    })
    and (every one in b.members {
      any other in a.members { is_same(one, other) }
    })
}

pub spec fn is_same(a: Member, b: Member) -> Bool {
  a.household == b.household and a.spot == b.spot
}
