// What a day's news does to the homes and the circles.
import ./circle { Circle, Day, Member }
import ./grid { Spot }
import ./household { Household }
import ./land { Land }
import ./neighborhood { Neighborhood }
import ./news { News }
import ./seating { is_close_knit, seats }

// A neighborhood while the news goes round. It keeps all of Neighborhood's rules but the last,
// because those who are alone don't look again until they've heard everything.
pub type Morning {
  pub readonly land: Land,
  pub readonly circles: List<Circle>,
  pub readonly homes: List<Spot>,
  pub readonly day: Day,
}
  claim every circle in @circles { is_close_knit(circle, @land) }
  claim every spot: Spot {
    seats(@circles, spot) == if @land.at(spot) == :home { 1 } else { 0 }
  }
  claim every spot: Spot { @homes.has(spot) == (@land.at(spot) == :home) }
  claim every circle in @circles { circle.host().hosted_on == @day }

pub fn Morning.new(place: Neighborhood) -> Morning {
  Morning { land: place.land, circles: place.circles, homes: place.homes, day: place.day }
}

// News of someone who has no home changes nothing here.
pub fn Morning.hear(edit self, item: News) {
  (index, place) = find_member(@circles, item.person.called) else return
  match item.outcome(@circles[index].members[place].household) {
    some(household) => @reschedule(index, place, household)
    none => @see_off(index, place)
  }
}

// Which circle a household is in, and its place in the turns.
fn find_member(circles: [Circle], name: Str) -> (Size, Size)? {
  for index, circle in circles {
    place = circle.members.find_where(member => member.household.name == name) else continue
    return (index, place)
  }

  none
}

fn Morning.reschedule(edit self, index: Size, place: Size, household: Household) {
  proved require index < @circles.size and place < @circles[index].members.size

  if @circles[index].reschedule(place, household) { return }
  spot = copy @circles[index].members[place].spot
  @circles[index].see_off(place)
  @circles.push(Circle.of_one(household, spot, @day))
}

fn Morning.see_off(edit self, index: Size, place: Size) {
  proved require index < @circles.size and place < @circles[index].members.size

  spot = copy @circles[index].members[place].spot
  if @circles[index].is_alone() { @circles.remove(index) } else { @circles[index].see_off(place) }
  @land = @land.with_square(spot, :plot)
  @homes.retain(home => home != spot)
}
