// Whatever stands up from the ground. It's drawn from the top row down, so that near things hide
// far ones.
import ../rules/grid { Spot }
import ../rules/neighborhood { Neighborhood }
import ./fences { Fence, Gate, joins }
import ./houses { House }
import ./layout { centered_on, every_spot }
import ./trees { Tree, species_at }

pub view Standing(place: Neighborhood) {
  for spot in every_spot if place.land.at(spot) is :fence | :gate | :tree | :home {
    <g transform={centered_on(spot)}><Structure place={place} spot={spot}/></g>
  }
}

view Structure(place: Neighborhood, spot: Spot) {
  match place.land.at(spot) {
    :fence => <Fence joins={joins(place.land, spot)} seed={spot}/>
    :gate => <Gate joins={joins(place.land, spot)}/>
    :tree => <Tree species={species_at(spot)} seed={spot}/>
    else => if place.member_at(spot) is some(member) { <House name={member.household.name}/> }
  }
}
