// The picture of the neighborhood, in layers from the ground up.
import ./art/footpaths { Trails, WornGrass }
import ./art/ground { Ground }
import ./art/layout { centered_on }
import ./art/marks { LoneCup, NameTag, Smoke }
import ./art/skyline { Skyline }
import ./art/standing { Standing }
import ./rules/neighborhood { Neighborhood }
import ./squares { Squares }

pub view Map(place: Neighborhood) {
  <svg
    class="map"
    viewBox="0 {-layout.sky_height} {layout.width} {layout.height + layout.sky_height}"
    role="group"
    aria-label="The neighborhood"
  >
    <Ground land={place.land}><WornGrass land={place.land} circles={place.circles}/></Ground>
    for i, circle in place.circles key i {
      <Trails land={place.land} circle={circle}/>
    }
    <Skyline/>
    <Standing place={place}/>
    <Marks place={place}/>
    <Squares/>
  </svg>
}

view Marks(place: Neighborhood) {
  for circle in place.circles key circle.host().spot {
    <g
      class={if circle.is_alone() { "alone" } else { "hosting" }}
      transform={centered_on(circle.host().spot)}
    >
      if circle.is_alone() { <LoneCup/> } else { <Smoke/> }
    </g>
  }
  for member in place.members() key member.spot {
    <g transform={centered_on(member.spot)}><NameTag household={member.household}/></g>
  }
}
