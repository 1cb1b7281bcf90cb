// How far one household can get on an easy walk.
import ../rules/grid { Spot }
import ../rules/land { Land }
import ../rules/walks
import ./layout { centered_on, every_spot }

// Each square that can be crossed in time shows the minutes that have passed on leaving it.
pub view Reach(land: Land, from: Spot) {
  live found = walks.quickest_from(land, from, walks.easy_minutes)

  <g class="reach">
    for spot in every_spot {
      minutes = (@found[spot]?.minutes else continue) + (land.minutes_to_cross(spot) else continue)
      if minutes <= walks.easy_minutes {
        <g class="within" transform={centered_on(spot)}>
          <rect x="-29" y="-29" width="58" height="58" rx="10"/>
          <text y="6">"{minutes}"</text>
        </g>
      }
    }
  </g>
}

// A ring around the home, and the length of the walk to each of its near neighbors.
pub view NearHomes(land: Land, from: Spot) {
  live found = walks.quickest_from(land, from, walks.easy_minutes)

  <g class="featured" transform={centered_on(from)}>
    <rect x="-35" y="-40" width="70" height="75" rx="12"/>
  </g>
  for spot in every_spot if spot != from and land.at(spot) == :home {
    walk = @found[spot] else continue
    <g class="near" transform={centered_on(spot)}>
      <rect x="-33" y="-31" width="40" height="19" rx="9.5"/>
      <text x="-13" y="-17.5">"{walk.minutes} min"</text>
    </g>
  }
}
