// What a day's news does to the homes and the circles.
import ./circle { Circle, Day, Member }
import ./fitting { have_one_home_each }
import ./grid { Spot }
import ./hearing { are_together, is_in, parts_no_others }
import ./household { Household }
import ./land { Land }
import ./neighborhood { Neighborhood }
import ./news { News }
import ./regrouping { is_same, lives_at }
import ./seating { is_close_knit, seats }
import ./walks

part morning_proof

// A neighborhood while the news goes round. It keeps all of Neighborhood's rules but the last,
// because those who are alone don't look again until they've heard everything.
pub type Morning {
  pub readonly land: Land,
  pub readonly circles: List<Circle>,
  pub readonly homes: List<Spot>,
  pub readonly day: Day,
}
  claim every circle in @circles { is_close_knit(circle, @land) }
  claim every spot: Spot {
    seats(@circles, spot) == if @land.at(spot) == :home { 1 } else { 0 }
  }
  claim every spot: Spot { @homes.has(spot) == (@land.at(spot) == :home) }
  claim every circle in @circles { circle.host().hosted_on == @day }

pub fn Morning.new(place: Neighborhood) -> Morning {
  Morning { land: place.land, circles: place.circles, homes: place.homes, day: place.day }
}

// News of someone who has no home changes nothing here.
pub fn Morning.hear(edit self, item: News) {
  claim hearing.has_heard(old self, self, item) and @day == old @day
  claim parts_no_others(old @circles, @circles, [item])
  claim if have_one_home_each(old @circles) { hearing.is_outcome(old @circles, @circles, item) }
  claim hearing.only_clears_homes(old @land, @land)

  if item.change == :arrives { return }
  (index, position) = find_member(@circles, item.person.called) else return
  spec before = @circles
  proof seating.nobody_shares_home(before, index, position)
  match item.outcome(@circles[index].members[position].household) {
    some(household) => @reschedule(index, position, household)
    none => @see_off(index, position)
  }

  proof is_the_outcome(before, @circles, before[index].members[position], item)
}

// Which circle a household is in, and its position in the turns.
fn find_member(circles: [Circle], name: Str) -> (Size, Size)? {
  claim if result is some((index, position)) {
    index < circles.size
      and position < circles[index].members.size
      and circles[index].members[position].household.name == name
  } else {
    every circle in circles {
      every member in circle.members { member.household.name != name }
    }
  }

  for index, circle in circles {
    position = circle.members.find_where(member => member.household.name == name) else continue
    return (index, position)
  }

  none
}

fn Morning.reschedule(edit self, index: Size, position: Size, household: Household) {
  proved require index < @circles.size and position < @circles[index].members.size
  claim hearing.has_new_hours(old self, self, index, position, household) and @day == old @day
  claim changes_only(old @circles, @circles, old @circles[index].members[position], household)

  proof seating.nobody_shares_home(@circles, index, position)
  spec before = @circles
  if @circles[index].reschedule(position, household) { return }

  spot = copy @circles[index].members[position].spot
  @circles[index].see_off(position)
  spec rest = @circles
  proof leaving_changes_only(before, rest, index, position)
  @circles.push(Circle.of_one(household, spot, @day))
  proof parting_changes_only(before, rest, @circles[rest.size], before[index].members[position])
}

fn Morning.see_off(edit self, index: Size, position: Size) {
  proved require index < @circles.size and position < @circles[index].members.size
  claim hearing.has_moved_away(old self, self, index, position) and @day == old @day
  claim changes_only(old @circles, @circles, old @circles[index].members[position], none)

  spot = copy @circles[index].members[position].spot

  // Nobody could walk through the home, so no walk gets longer and no circle can split.
  proof seating.nobody_shares_home(@circles, index, position)
  proof walks.home_is_no_shortcut(@land, @land.with_square(spot, :plot), spot)
  if @circles[index].is_alone() {
    @circles.remove(index)
  } else {
    @circles[index].see_off(position)
  }

  @land = @land.with_square(spot, :plot)
  @homes.retain(home => home != spot)
}

// The member's home now has this household, or none. Everyone else keeps their home and company.
spec fn changes_only(before: [Circle], after: [Circle], member: Member, now: Household?) -> Bool {
  (every household: Household {
    every spot: Spot {
      lives_at(after, household, spot)
        == if spot == member.spot { now == household } else { lives_at(before, household, spot) }
    }
  })
    and every a: Household {
      every b: Household {
        if a != member.household and b != member.household and are_together(before, a, b) {
          are_together(after, a, b)
        }
      }
    }
}
