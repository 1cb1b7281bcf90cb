// A coffee circle: who's in it, when it meets, and whose turn it is to host.
import json { Json }
import ./choosing { has_given_way, passes_over }
import ./grid { Spot }
import ./household { Hour, Household }

// One pot pours no more cups than this.
pub const max_size = 5

pub type Day = Int where it >= 1

// `hosted_on` is the last day on which they hosted this circle, and is 0 until they have.
pub data Member { household: Household, spot: Spot, hosted_on: Int = 0 } where hosted_on >= 0

// The members are in the order of their turns, and a member's `position` counts from 0 for today's
// host. A household that drinks alone is a circle of one.
//
// Today isn't a turn until it has ended, and yet the host's `hosted_on` is already today. So the
// rules also need `due_hosted_on`, the day on which whoever was due to host today last did, or 0 if
// they never have. The circle keeps a note of it, which is none in two cases:
// - On day 1, when nobody has hosted before. It stays none while a circle of one goes on alone.
// - In a save from before hosts could be chosen.
pub type Circle {
  pub readonly members: List<Member>,
  pub readonly noted_due_hosted_on: Int? = none,
} where 1 <= members.size <= max_size
  // All the members share a free hour.
  claim any hour in Hour.all {
    every member in @members { member.household.free.has(hour) }
  }
  // Today's host is the latest to have hosted.
  claim @members[0].hosted_on > 0
  claim every i in 1..@members.size { @members[i].hosted_on < @members[0].hosted_on }
  // The guests wait in line. Those who have never hosted are first, and then those who hosted
  // longest ago.
  claim every j in 1..@members.size {
    every i in 1..j {
      @members[i].hosted_on == 0 or @members[i].hosted_on < @members[j].hosted_on
    }
  }
  // Nobody has waited longer for another turn than whoever was due.
  claim if @noted_due_hosted_on is some(day) {
    0 <= day < @members[0].hosted_on
      and every member in @members { member.hosted_on == 0 or day <= member.hosted_on }
  }

pub Circle is Json { noted_due_hosted_on as "due_since" }

pub fn Circle.of_one(household: Household, spot: Spot, today: Day) -> Circle {
  claim result.members == [Member { household, spot, hosted_on: today }]
  claim result.noted_due_hosted_on == 0 or (result.noted_due_hosted_on is none and today == 1)

  Circle {
    members: [Member { household, spot, hosted_on: today }],
    noted_due_hosted_on: noted(0, today),
  }
}

// Day 1 needs no note, and without one a chapter's opening is the same as in an older save.
fn noted(due_hosted_on: Int, today: Day) -> Int? {
  if today == 1 { none } else { due_hosted_on }
}

pub fn Circle.host(self) -> read Member { @members[0] }
pub fn Circle.guests(self) -> [Member] { @members[1..] }
pub fn Circle.is_alone(self) -> Bool { @members.size == 1 }
pub fn Circle.is_full(self) -> Bool { @members.size == max_size }
pub fn Circle.has(self, spot: Spot) -> Bool { @members.any(member => member.spot == spot) }

pub fn Circle.seats(self, spot: Spot) -> Int { @members.count(member => member.spot == spot) }

pub fn Circle.is_free(self, hour: Hour) -> Bool {
  @members.all(member => member.household.free.has(hour))
}

// A circle meets at the first hour of the day at which all its members are free.
pub fn Circle.hour(self) -> Hour {
  claim every member in @members { member.household.free.has(result) }
  claim every hour: Hour {
    if Int(hour) < Int(result) {
      any member in @members { not member.household.free.has(hour) }
    }
  }

  claim never panics

  Hour.all.first_where(hour => @is_free(hour)) else panic("the members share an hour")
}

pub fn Circle.meets_at(self, hour: Hour) -> Bool {
  spec is_first_shared = @is_free(hour)
    and every earlier: Hour { Int(earlier) >= Int(hour) or not @is_free(earlier) }
  claim result == (@members.size > 1 and is_first_shared)

  not @is_alone() and @hour() == hour
}

// Whether the household is free at an hour when all the members are.
pub fn Circle.has_time_for(self, household: Household) -> Bool {
  Hour.all.any(hour => household.free.has(hour) and @is_free(hour))
}

// The newcomer stands behind those who haven't yet hosted, and ahead of those who have. The others
// keep their order.
pub spec fn Circle.has_added(self, before: Circle, newcomer: Member) -> Bool {
  @noted_due_hosted_on == before.noted_due_hosted_on and any position in 1..=before.members.size {
    @members == before.members[..position] + [newcomer] + before.members[position..]
      and every i in 1..before.members.size { (before.members[i].hosted_on == 0) == (i < position) }
  }
}

// A newcomer's turn comes before that of anyone who has already had one.
pub fn Circle.welcome(edit self, household: Household, spot: Spot) {
  proved require not @is_full() and @has_time_for(household)
  spec newcomer = Member { household, spot }
  claim @has_added(old self, newcomer)
  claim @members.size == old @members.size + 1 and @host() == old @host()
  claim @members.has(newcomer) and every member in old @members { @members.has(member) }
  claim every member in @members { member == newcomer or (old @members).has(member) }
  claim every other: Spot {
    @seats(other) == old @seats(other) + if other == spot { 1 } else { 0 }
  }

  var position = 1
  while position < @members.size and @members[position].hosted_on == 0 { position += 1 }
  @members.insert(position, Member { household, spot })
}

// The member at `position` has dropped out, and the rest keep their order. Whoever is now first
// hosts today.
pub spec fn Circle.has_lost(self, before: Circle, position: Size) -> Bool {
  require position < before.members.size

  rest = before.members.without(position)
  rest.size > 0
    and @members == [Member { ..rest[0], hosted_on: before.host().hosted_on }] + rest[1..]
    and @noted_due_hosted_on
      == if position == 0 { some(rest[0].hosted_on) } else { before.noted_due_hosted_on }
}

pub fn Circle.see_off(edit self, position: Size) {
  proved require position < @members.size and not @is_alone()
  spec leaver = old @members[position]
  claim @has_lost(old self, position)
  claim every spot: Spot {
    @seats(spot) == old @seats(spot) - if spot == leaver.spot { 1 } else { 0 }
  }

  // Whoever steps in for the host has no second turn before each of the others has had one.
  claim if position == 0 and old @members[1].hosted_on > 0 {
    every guest in @guests() { guest.hosted_on > old @members[1].hosted_on }
  }

  today = copy @host().hosted_on
  @members.remove(position)
  if position == 0 { @noted_due_hosted_on = @members[0].hosted_on }
  @members[0].hosted_on = today
}

// Gives the member at `position` new hours, unless the circle would then have none in common.
pub fn Circle.reschedule(edit self, position: Size, household: Household) -> Bool {
  proved require position < @members.size
  spec changed =
    (old @members).with_item_at(position, Member { ..old @members[position], household })
  claim result == any hour: Hour {
    every member in changed { member.household.free.has(hour) }
  }

  claim if result { @members == changed } else { identical(self, old self) }
  claim @noted_due_hosted_on == old @noted_due_hosted_on
  claim every spot: Spot { @seats(spot) == old @seats(spot) }

  var members = @members
  members[position].household = household
  if not Hour.all.any(hour => members.all(member => member.household.free.has(hour))) {
    return false
  }

  @members = members
  true
}

// Yesterday's host goes to the back of the line, and whoever was at its front hosts today.
pub spec fn Circle.follows(self, yesterday: Circle, today: Day) -> Bool {
  line = yesterday.members[1..] + [yesterday.members[0]]
  @members == [Member { ..line[0], hosted_on: today }] + line[1..]
    and @noted_due_hosted_on
      == if line.size > 1 { some(line[0].hosted_on) } else { yesterday.noted_due_hosted_on }
}

pub fn Circle.pass_the_pot(edit self, today: Day) {
  proved require today > @host().hosted_on
  claim @follows(old self, today)
  claim every spot: Spot { @seats(spot) == old @seats(spot) }

  // Nobody hosts again until each of the others has hosted since their last turn.
  claim if old @guests().first() is some(next) and next.hosted_on > 0 {
    every guest in @guests() { guest.hosted_on > next.hosted_on }
  }

  @members.push(@members.remove(0))

  // A day spent alone was no turn.
  if @members.size > 1 { @noted_due_hosted_on = @members[0].hosted_on }
  @members[0].hosted_on = today
}

// The day on which whoever was due to host today last did. With no note, that's left to `in_diary`,
// the host's last day in the diary. If a guest has waited longer, that was in another circle.
pub fn Circle.due_hosted_on(self, in_diary: Size) -> Int {
  claim if @noted_due_hosted_on is some(day) {
    result == day
  } else {
    result == in_diary or result == 0
  }

  claim every member in @members { member.hosted_on == 0 or 0 <= result <= member.hosted_on }

  if @noted_due_hosted_on is some(day) { return day }
  is_earliest = @members.all(member => member.hosted_on == 0 or in_diary < member.hosted_on)
  if is_earliest { in_diary } else { 0 }
}

// A choice of host is refused if one member would host again before the other has had a turn.
pub data OutOfTurn { again: Member, waiting: Member }

// The host changes places with the guest at `position`, and today no longer counts as their turn.
pub fn Circle.give_way(edit self, position: Size, in_diary: Size) {
  proved require 0 < position < @members.size
  spec before = old self
  claim if fails OutOfTurn { again, waiting } {
    passes_over(before, before.due_hosted_on(in_diary), position, again, waiting)
  }

  claim if succeeds {
    every again: Member {
      every waiting: Member {
        not passes_over(before, before.due_hosted_on(in_diary), position, again, waiting)
      }
    }
  }

  claim if fails {
    identical(self, before)
  } else {
    has_given_way(before, self, before.due_hosted_on(in_diary), position)
  }

  claim every spot: Spot { @seats(spot) == old @seats(spot) }
  claim @hour() == before.hour()

  // Nobody gets a second turn by being chosen: they've had none here, or today was theirs already.
  claim if succeeds {
    before.members[position].hosted_on == 0
      or before.members[position].hosted_on == before.due_hosted_on(in_diary)
  }

  // Whoever was due can be chosen back, and so can the last in line of those who've had no turn.
  claim if before.members[position].hosted_on == before.due_hosted_on(in_diary) { succeeds }
  claim if before.members[position].hosted_on == 0
      and every later in before.members[position + 1..] { later.hosted_on > 0 } {
    succeeds
  }

  (host, guest) = (copy @host(), copy @members[position])
  due_hosted_on = @due_hosted_on(in_diary)
  if guest.hosted_on > due_hosted_on { fail OutOfTurn { again: guest, waiting: host } }

  // If whoever was due is a guest by now, the host is someone who stepped in for a first turn.
  has_stepped_in = @guests().any(other => other.hosted_on == due_hosted_on)
  last_turn = if has_stepped_in { 0 } else { due_hosted_on }
  if last_turn > 0
      and @members[position + 1..].last_where(it => it.hosted_on == 0) is some(waiting) {
    fail OutOfTurn { again: host, waiting }
  }

  @members[0] = Member { ..guest, hosted_on: host.hosted_on }
  @members[position] = Member { ..host, hosted_on: last_turn }
  @noted_due_hosted_on = noted(due_hosted_on, host.hosted_on)
}
