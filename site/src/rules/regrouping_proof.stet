// Why one round of looking is enough, and harms nobody.
part of regrouping

// The household that was alone at `index` has moved to the circle at `chosen`, which is now
// `joined`.
proof fn joining_regroups(
  before: [Circle],
  after: [Circle],
  index: Int,
  chosen: Int,
  joined: Circle,
) {
  require 0 <= index < before.size and 0 <= chosen < before.size and index != chosen

  spec newcomer = Member { ..before[index].host(), hosted_on: 0 }

  require before[index].is_alone() and not joined.is_alone()
  require has_grown(before[chosen], joined) and joined.members.has(newcomer)
  require every member in joined.members {
    member == newcomer or before[chosen].members.has(member)
  }

  require after == before.with_item_at(chosen, joined).without(index)

  claim keeps_company(before, after) and merges_none(before, after)
  claim has_same_households(before, after) and only_grows(before, after)

  prove after[if chosen < index { chosen } else { chosen - 1 }] == joined
  prove every i, circle in before {
    i == index or i == chosen or after[if i < index { i } else { i - 1 }] == circle
  }

  prove every circle in after { circle == joined or before.has(circle) }
  prove gains_only_the_lonely(before, before[chosen], joined)
  prove every circle in before {
    gains_only_the_lonely(before, circle, circle) and has_grown(circle, circle)
  }
}

proof fn regroups_twice(first: [Circle], second: [Circle], third: [Circle]) {
  require is_regrouped(first, second) and is_regrouped(second, third)
  claim is_regrouped(first, third)

  prove every spot: Spot {
    if drinks_alone(second, spot) { drinks_alone(first, spot) }
  }

  prove every circle in third {
    any earlier in first { gains_only_the_lonely(first, earlier, circle) }
  } by {
    if second.first_where(it => gains_only_the_lonely(second, it, circle)) is some(middle) {
      if first.first_where(it => gains_only_the_lonely(first, it, middle)) is some(earlier) {
        prove gains_only_the_lonely(first, earlier, circle)
      }
    }
  }
}

// A circle that didn't suit someone won't suit them once it has grown.
proof fn stay_unsuited(before: [Circle], after: [Circle], land: Land) {
  require only_grows(before, after)
  claim every circle in after {
    if is_overlooked(circle, after, land) { is_overlooked(circle, before, land) }
  }

  prove every circle in after {
    every grown in after {
      every earlier in before {
        if has_grown(earlier, grown)
            and suits(grown, land, circle.host().household, circle.host().spot) {
          suits(earlier, land, circle.host().household, circle.host().spot)
        }
      }
    }
  }
}
