// The picture of the neighborhood, in layers from the ground up.
import ./art/ground { Ground }
import ./art/layout
import ./art/skyline { Skyline }
import ./art/standing { Standing }
import ./rules/neighborhood { Neighborhood }

pub view Map(place: Neighborhood) {
  <svg
    class="map"
    viewBox="0 {-layout.sky_height} {layout.width} {layout.height + layout.sky_height}"
    role="group"
    aria-label="The neighborhood"
  >
    <Ground land={place.land}/>
    <Skyline/>
    <Standing place={place}/>
  </svg>
}
