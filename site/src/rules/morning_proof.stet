// Why a piece of news touches only the household that it names.
part of morning

spec fn has_one_seat(circles: [Circle], index: Size, position: Size) -> Bool {
  index < circles.size and position < circles[index].members.size and every i, circle in circles {
    every j, member in circle.members {
      member.spot != circles[index].members[position].spot or (i == index and j == position)
    }
  }
}

proof fn leaving_changes_only(before: [Circle], after: [Circle], index: Size, position: Size) {
  require has_one_seat(before, index, position) and index < after.size
  require after == before.with_item_at(index, after[index])
    and after[index].has_lost(before[index], position)

  spec member = before[index].members[position]
  claim changes_only(before, after, member, none)

  prove every j, other in before[index].members {
    j == position or is_same(after[index].members[if j < position { j } else { j - 1 }], other)
  }
}

proof fn parting_changes_only(before: [Circle], rest: [Circle], alone: Circle, member: Member) {
  require changes_only(before, rest, member, none)
    and alone.is_alone()
    and alone.host().spot == member.spot
  claim changes_only(before, rest + [alone], member, alone.host().household)
}

proof fn is_the_outcome(before: [Circle], after: [Circle], member: Member, item: News) {
  require lives_at(before, member.household, member.spot)
    and member.household.name == item.person.called
  require every other: Household {
    if lives_at(before, other, member.spot) { other == member.household }
  }

  require changes_only(before, after, member, item.outcome(member.household))
  claim if have_one_home_each(before) { hearing.is_outcome(before, after, item) }
}
