// Why what holds of each piece of news holds of a whole morning.
part of hearing

pub proof fn keeps_one_home_each(before: [Circle], after: [Circle], items: [News]) {
  require have_one_home_each(before) and are_outcomes(before, after, items)
  claim have_one_home_each(after)
}

pub proof fn one_more_outcome(
  first: [Circle],
  second: [Circle],
  third: [Circle],
  items: [News],
  i: Size,
) {
  require i < items.size
    and are_outcomes(first, second, items[..i])
    and is_outcome(second, third, items[i])
  claim are_outcomes(first, third, items[..i + 1])
}

pub proof fn regrouping_parts_nobody(before: [Circle], after: [Circle]) {
  require regrouping.keeps_company(before, after) and regrouping.has_same_households(before, after)
  claim parts_nobody(before, after)

  prove every circle in before {
    every a in circle.members {
      every b in circle.members { are_together(after, a.household, b.household) }
    }
  } by {
    if circle.is_alone() { prove a == b and lives_at(after, a.household, a.spot) }
  }
}

pub proof fn turns_part_nobody(before: Neighborhood, after: Neighborhood) {
  require after.follows(before)
  claim parts_nobody(before.circles, after.circles)

  prove every i, circle in before.circles {
    every j, member in circle.members {
      after.circles[i].members[if j == 0 { circle.members.size - 1 } else { j - 1 }].household
        == member.household
    }
  }
}
