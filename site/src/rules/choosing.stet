// What README.md says of choosing a host. Circle.give_way is proved against this, so keep the two
// apart. In all of it, `due_hosted_on` is the day on which whoever was due to host today last did.
import ./circle { Circle, Member }

// The day on which the member at `position` last hosted, not counting today, or 0 if they haven't.
pub spec fn last_turn(circle: Circle, due_hosted_on: Int, position: Size) -> Int {
  require position < circle.members.size

  if position > 0 { return circle.members[position].hosted_on }
  has_stepped_in = any i in 1..circle.members.size { circle.members[i].hosted_on == due_hosted_on }
  if has_stepped_in { 0 } else { due_hosted_on }
}

// Where the member at `position` stands once the host and the guest at `chosen` have changed
// places.
pub spec fn swapped(position: Size, chosen: Size) -> Size {
  if position == 0 { chosen } else if position == chosen { 0 } else { position }
}

// Whether the choice would have one member host again while another, who hasn't since, still waits.
// Whoever was due today may go ahead of a newcomer, as they would have with no choice at all.
pub spec fn passes_over(
  circle: Circle,
  due_hosted_on: Int,
  chosen: Size,
  again: Member,
  waiting: Member,
) -> Bool {
  any a in 0..circle.members.size {
    any b in 0..circle.members.size {
      circle.members[a] == again
        and circle.members[b] == waiting
        and swapped(a, chosen) < swapped(b, chosen)
        and last_turn(circle, due_hosted_on, a) > last_turn(circle, due_hosted_on, b)
        and not (a == chosen and last_turn(circle, due_hosted_on, a) == due_hosted_on)
    }
  }
}

// The two have changed places, nobody else has moved, and nobody has gained or lost an earlier
// turn.
pub spec fn has_given_way(before: Circle, after: Circle, due_hosted_on: Int, chosen: Size) -> Bool {
  chosen < before.members.size == after.members.size
    and after.host().hosted_on == before.host().hosted_on
    and (after.noted_due_hosted_on else 0) == due_hosted_on
    and every i, member in before.members {
      after.members[swapped(i, chosen)].household == member.household
        and after.members[swapped(i, chosen)].spot == member.spot
        and last_turn(after, due_hosted_on, swapped(i, chosen))
          == last_turn(before, due_hosted_on, i)
    }
}
