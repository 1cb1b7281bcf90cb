// The land and the circles on it. Every change to either one goes through this file.
import ./choosing { has_given_way, passes_over }
import ./circle { Circle, Day, Member, OutOfTurn }
import ./fitting { have_one_home_each }
import ./grid { Spot }
import ./hearing { are_outcomes, only_clears_homes, parts_no_others }
import ./household { Household }
import ./land { Land, Square }
import ./morning { Morning }
import ./news { News }
import ./regrouping {
  drinks_alone, has_same_households, have_looked, is_overlooked, keeps_company, lives_at,
  merges_none, regroup,
}
import ./seating { are_parted, choose, is_best_choice, is_close_knit, seats, suits }
import ./walks

// A change is refused if it would leave two members of a circle too far apart.
pub data WouldSplit { a: Member, b: Member }

// The circles are listed oldest first, and the homes in the order in which they were built. A value
// that's called `place`, in the code or in a save, is always one of these.
pub type Neighborhood {
  pub readonly land: Land,
  pub readonly circles: List<Circle>,
  pub readonly homes: List<Spot>,
  pub readonly day: Day,
}
  // Every pair in a circle is within an easy walk.
  claim every circle in @circles { is_close_knit(circle, @land) }
  // Every home is in exactly one circle, and every member has a home.
  claim every spot in 0..grid.spot_count {
    seats(@circles, spot) == if @land.at(spot) == :home { 1 } else { 0 }
  }
  // Every home has its place in the order, and nothing else does.
  claim every spot: Spot { @homes.has(spot) == (@land.at(spot) == :home) }
  // Every circle has a host for today.
  claim every circle in @circles { circle.host().hosted_on == @day }
  // Nobody drinks alone while a circle would suit them.
  claim every circle in @circles { not is_overlooked(circle, @circles, @land) }

// `homes` is left out if the circles list them in the same order. A save from before the seasons
// never has it, and needs none, since those who were alone were always listed as they were housed.
pub data Saved { land: Land, circles: List<Circle>, day: Day, homes: List<Spot>? = none }

fn homes_by_circle(circles: [Circle]) -> List<Spot> {
  claim every spot: Spot { result.has(spot) == (seats(circles, spot) > 0) }

  prove every spot: Spot {
    (seats(circles, spot) > 0) == any circle in circles { circle.has(spot) }
  }

  circles.flat_map(circle => circle.members).map(member => member.spot)
}

// A saved neighborhood is loaded only if it keeps the rules.
pub Neighborhood is StandIn {
  fn stand_in(self) -> Saved {
    homes = if @homes == homes_by_circle(@circles) { none } else { some(@homes) }
    Saved { land: @land, circles: @circles, day: @day, homes }
  }

  fn from_stand_in(take saved: Saved) -> Neighborhood? {
    // Whatever the game itself has saved is read back.
    claim every place: Neighborhood {
      if place.stand_in() == old saved { result == place }
    }

    // So is any that was saved before the homes were listed.
    claim every place: Neighborhood {
      if old saved == (Saved { land: place.land, circles: place.circles, day: place.day }) {
        result is some(loaded)
          and loaded.land == place.land
          and loaded.circles == place.circles
          and loaded.day == place.day
      }
    }

    Saved { land, circles, day, homes: listed } = take saved
    homes = listed else homes_by_circle(circles)
    if seating.parted_pair(circles, land) is not none { return none }
    if circles.any(circle => circle.host().hosted_on != day) { return none }
    for spot in 0..grid.spot_count {
      if seats(circles, spot) != if land.at(spot) == :home { 1 } else { 0 } { return none }
      if homes.has(spot) != (land.at(spot) == :home) { return none }
    }

    if regrouping.is_anyone_overlooked(circles, land) { return none }
    Neighborhood { land, circles, homes, day }
  }
}

pub fn Neighborhood.new(land: Land) -> Neighborhood {
  require every spot in 0..grid.spot_count { land.at(spot) != :home }

  Neighborhood { land, circles: [], homes: [], day: 1 }
}

pub fn Neighborhood.circle_of(self, spot: Spot) -> read Circle? {
  claim if result is some(circle) {
    @circles.has(circle) and any member in circle.members { member.spot == spot }
  } else {
    every circle in @circles {
      every member in circle.members { member.spot != spot }
    }
  }

  @circles.first_where(circle => circle.has(spot))
}

pub fn Neighborhood.members(self) -> List<Member> {
  claim every member in result {
    any circle in @circles { circle.members.has(member) }
  }

  claim every circle in @circles {
    every member in circle.members { result.has(member) }
  }

  // Nobody is counted twice.
  claim result.size == @circles.sum(circle => circle.members.size)

  @circles.flat_map(circle => circle.members)
}

pub fn Neighborhood.member_at(self, spot: Spot) -> Member? {
  claim (result is none) == (@land.at(spot) != :home)
  claim if result is some(member) {
    member.spot == spot and any circle in @circles { circle.members.has(member) }
  }

  // Every member has a home, and every home has a member.
  prove every i, circle in @circles {
    if circle.has(spot) { seats(@circles, spot) > 0 }
  } by {
    sum_without(@circles, i, other => other.seats(spot))
  }

  prove if @land.at(spot) == :home {
    any circle in @circles {
      any member in circle.members { member.spot == spot }
    }
  }

  @members().first_where(member => member.spot == spot)
}

// A member is in no other circle, and shares their square with nobody.
pub proof fn Neighborhood.is_only_member_at(self, member: Member) {
  require any circle in @circles { circle.members.has(member) }
  claim every circle in @circles {
    every other in circle.members { other.spot != member.spot or other == member }
  }

  claim every one in @circles {
    every other in @circles {
      if one.members.has(member) and other.members.has(member) { one == other }
    }
  }

  if @circles.find_where(circle => circle.members.has(member)) is some(index) {
    if @circles[index].members.find(member) is some(position) {
      seating.nobody_shares_home(@circles, index, position)
    }
  }
}

pub proof fn Neighborhood.homes_are_lived_in(self, spot: Spot) {
  claim (@land.at(spot) == :home)
    == any household: Household { lives_at(@circles, household, spot) }

  seating.has_a_seat(@circles, spot)
  prove every circle in @circles {
    every member in circle.members { lives_at(@circles, member.household, member.spot) }
  }

  if @circles.first_where(circle => circle.has(spot)) is some(circle) {
    if circle.members.first_where(member => member.spot == spot) is some(member) {
      prove lives_at(@circles, member.household, spot)
    }
  }
}

pub fn Neighborhood.drinking_alone(self) -> List<Member> {
  claim every member: Member {
    result.has(member) == any circle in @circles { circle.members == [member] }
  }

  claim result.is_empty() == every circle in @circles { circle.members.size > 1 }

  @circles.filter(circle => circle.is_alone()).map(circle => circle.host())
}

// The land as it would be after a change, unless that would split a circle.
fn Neighborhood.land_with(self, spot: Spot, square: Square) -> Land {
  land = @land.with_square(spot, square)
  if seating.parted_pair(@circles, land) is some((a, b)) { fail WouldSplit { a, b } }
  land
}

// Builds a home for a newcomer, who joins the smallest circle that suits them.
pub fn Neighborhood.welcome(edit self, household: Household, spot: Spot) {
  require @land.at(spot) != :home
  spec before = old @circles
  spec land = (old @land).with_square(spot, :home)
  claim succeeds == every circle in before { is_close_knit(circle, land) }
  claim if fails WouldSplit { a, b } { are_parted(before, land, a, b) }
  claim if fails { identical(self, old self) } else { @land == land and @day == old @day }
  claim if succeeds { @homes == old @homes + [spot] }
  claim if succeeds { has_welcomed(before, @circles, land, household, spot, @day) }
  claim if succeeds {
    every other: Household {
      every home: Spot {
        lives_at(@circles, other, home)
          == (lives_at(before, other, home) or (other == household and home == spot))
      }
    }
  }

  proof walks.home_is_no_shortcut(land, @land, spot)
  proof regrouping.stay_unsuited_on(@circles, @land, land)
  @land = @land_with(spot, :home)
  @homes.push(spot)
  if choose(@circles, @land, household, spot) is some(chosen) {
    @circles[chosen].welcome(household, spot)
    prove regrouping.has_grown(before[chosen], @circles[chosen])
    prove every circle in before { regrouping.has_grown(circle, circle) }
    proof regrouping.stay_unsuited(before, @circles, land)
  } else {
    @circles.push(Circle.of_one(household, spot, @day))
    proof regrouping.suit_each_other(before, @circles[before.size], land)
  }
}

// The newcomer has joined the smallest circle that suits them, or is alone if none does.
pub spec fn has_welcomed(
  before: [Circle],
  after: [Circle],
  land: Land,
  household: Household,
  spot: Spot,
  today: Day,
) -> Bool {
  if not before.any(circle => suits(circle, land, household, spot)) {
    return after == before + [Circle.of_one(household, spot, today)]
  }

  any chosen in 0..before.size {
    is_best_choice(before, chosen, land, household, spot)
      and has_joined(before, after, chosen, Member { household, spot })
  }
}

// The chosen circle has gained the newcomer and lost nobody, and the others are as they were.
spec fn has_joined(before: [Circle], after: [Circle], chosen: Size, newcomer: Member) -> Bool {
  after.size == before.size and every i, circle in before {
    if i == chosen {
      after[i].has_added(circle, newcomer)
        and after[i].members.size == circle.members.size + 1
        and after[i].members.has(newcomer)
        and every member in circle.members { after[i].members.has(member) }
    } else {
      after[i] == circle
    }
  }
}

// Changes a square that has no home on it. That may bring people closer, so whoever drinks alone
// then looks for a circle again.
pub fn Neighborhood.rebuild(edit self, spot: Spot, square: Square) {
  require @land.at(spot) != :home and square != :home
  spec land = (old @land).with_square(spot, square)
  claim succeeds == every circle in old @circles { is_close_knit(circle, land) }
  claim if fails WouldSplit { a, b } { are_parted(old @circles, land, a, b) }
  claim if fails { identical(self, old self) } else { @land == land and @day == old @day }
  claim if succeeds { have_looked(old @circles, @circles, land, @homes, 0) }
  claim @homes == old @homes
  claim keeps_company(old @circles, @circles) and merges_none(old @circles, @circles)
  claim has_same_households(old @circles, @circles)

  @land = @land_with(spot, square)
  regroup(edit @circles, @land, @homes)
}

// Takes down the home of someone who drinks alone, and leaves `square` where it stood. Those who
// are still alone then look again.
pub fn Neighborhood.move_out(edit self, spot: Spot, square: Square) {
  require square != :home
  spec before = old @circles
  spec land = (old @land).with_square(spot, square)
  claim if not drinks_alone(before, spot) {
    identical(self, old self)
  } else {
    @land == land
      and @day == old @day
      and @homes == (old @homes).filter(home => home != spot)
      and has_moved_out(before, @circles, land, @homes, spot)
  }

  claim keeps_company(before, @circles) and merges_none(before, @circles)
  claim if drinks_alone(before, spot) {
    every circle in before { is_close_knit(circle, land) }
  }

  // That household has gone, and everyone else lives where they did.
  claim if drinks_alone(before, spot) {
    every household: Household {
      every home: Spot {
        lives_at(@circles, household, home) == (home != spot and lives_at(before, household, home))
      }
    }
  }

  index =
    @circles.find_where(circle => circle.is_alone() and circle.host().spot == spot) else return

  // Nobody could walk through the home, so no walk gets longer and no circle can split.
  proof walks.home_is_no_shortcut(@land, land, spot)
  proof seating.nobody_shares_home(@circles, index, 0)
  @land = @land.with_square(spot, square)
  @homes.retain(home => home != spot)
  @circles.remove(index)
  prove every home: Spot {
    seats(@circles, home) == seats(before, home) - before[index].seats(home)
  }

  regroup(edit @circles, @land, @homes)
}

// Whoever drank alone at `spot` has gone, and the others have then looked again.
pub spec fn has_moved_out(
  before: [Circle],
  after: [Circle],
  land: Land,
  homes: [Spot],
  spot: Spot,
) -> Bool {
  any index in 0..before.size {
    before[index].is_alone()
      and before[index].host().spot == spot
      and have_looked(before.without(index), after, land, homes, 0)
  }
}

// Which circle has a guest who lives at `spot`, and their position in its turns.
pub fn Neighborhood.find_guest(self, spot: Spot) -> (Size, Size)? {
  claim if result is some((index, position)) {
    index < @circles.size
      and 0 < position < @circles[index].members.size
      and @circles[index].members[position].spot == spot
  } else {
    every circle in @circles {
      every position in 1..circle.members.size { circle.members[position].spot != spot }
    }
  }

  for index, circle in @circles {
    position = circle.guests().find_where(guest => guest.spot == spot) else continue
    return (index, position + 1)
  }

  none
}

// Has the guest at `position` host the circle at `index` today.
pub fn Neighborhood.change_host(edit self, index: Size, position: Size, in_diary: Size) {
  proved require index < @circles.size and 0 < position < @circles[index].members.size
  spec before = old @circles
  spec due_hosted_on = before[index].due_hosted_on(in_diary)
  claim if fails OutOfTurn { again, waiting } {
    passes_over(before[index], due_hosted_on, position, again, waiting)
  }

  claim if succeeds {
    every again: Member {
      every waiting: Member {
        not passes_over(before[index], due_hosted_on, position, again, waiting)
      }
    }
  }

  claim if succeeds {
    has_given_way(before[index], @circles[index], due_hosted_on, position)
  }

  claim @circles.size == before.size and @circles == before.with_item_at(index, @circles[index])
  claim @land == old @land and @homes == old @homes and @day == old @day
  claim has_same_households(before, @circles)

  @circles[index].give_way(position, in_diary)
}

// It's a day later, the turn has moved on in every circle, and nothing else has changed.
pub spec fn Neighborhood.follows(self, yesterday: Neighborhood) -> Bool {
  @day == yesterday.day + 1
    and @land == yesterday.land
    and @homes == yesterday.homes
    and @circles.size == yesterday.circles.size
    and every i, before in yesterday.circles { @circles[i].follows(before, @day) }
}

pub fn Neighborhood.next_day(edit self) {
  claim @follows(old self)
  claim has_same_households(old @circles, @circles)

  @day += 1
  for edit circle in @circles { circle.pass_the_pot(@day) }
  proof regrouping.a_day_changes_nobody(old @circles, @circles, @land, @day)
}

// The news comes in order, and only then do those who are alone look again.
pub fn Neighborhood.hear(edit self, items: [News]) {
  claim hearing.is_after_news(old self, self, items)
  claim parts_no_others(old @circles, @circles, items)
  claim if have_one_home_each(old @circles) { are_outcomes(old @circles, @circles, items) }
  claim only_clears_homes(old @land, @land)

  var heard = Morning(self)
  for i, item in items {
    invariant hearing.has_heard_all(Morning(self), heard, items[..i]) and heard.day == @day
    invariant if have_one_home_each(@circles) { are_outcomes(@circles, heard.circles, items[..i]) }

    spec earlier = heard.circles
    heard.hear(item)
    prove if have_one_home_each(@circles) {
      are_outcomes(@circles, heard.circles, items[..i + 1])
    } by {
      hearing.keeps_one_home_each(@circles, earlier, items[..i])
      hearing.one_more_outcome(@circles, earlier, heard.circles, items, i)
    }
  }

  spec last = heard
  (@land, @circles, @homes) = (heard.land, heard.circles, heard.homes)
  regroup(edit @circles, @land, @homes)
  proof hearing.regrouping_parts_nobody(last.circles, @circles)
}
