// The picture of the neighborhood, in layers from the ground up.
import extra/zoomable { Zoomable }
import ./art/footpaths { Trails, WornGrass }
import ./art/ground { Ground, Shade }
import ./art/houses { Lamplight }
import ./art/layout { centered_on }
import ./art/marks { LoneCup, NameTag, Smoke }
import ./art/reach { NearHomes, Reach }
import ./art/skyline { Skyline }
import ./art/standing { Standing }
import ./clock
import ./days { Daylight, Gatherings }
import ./play
import ./pointing
import ./rules/grid { Spot }
import ./rules/neighborhood { Neighborhood }
import ./squares { Squares }
import ./taps
import ./toolbar { Sample }
import ./toolbox

pub view ZoomableMap() {
  var zoom = zoomable.Zoom.new()

  // While the whole map shows, a mouse has nothing to drag. Keeping its presses from the frame
  // means that two quick clicks on a square don't zoom in.
  fn keep_from_frame(press: PointerEvent) {
    if not taps.is_touch(press) and @zoom.scale == 1.0 { press.stop_propagation() }
  }

  fn bring_into_view(spot: Spot) {
    (scale, tall) = (@zoom.scale, layout.height + layout.sky_height)
    @zoom = zoomable.Zoom.new(
      scale: scale,
      x: middle_showing(layout.x(spot), layout.width, @zoom.x, scale),
      y: middle_showing(layout.y(spot) + layout.sky_height, tall, @zoom.y, scale),
    )
  }

  <div class="frame">
    <Zoomable label="Map" most={3.0} zoom={edit @zoom}>
      <div
        class="map-holder"
        role="presentation"
        on.pointerdown={
          taps.begin_press(event, @zoom.scale)
          keep_from_frame(event)
        }
        on.click={taps.end_press(@zoom.scale)}
      >
        <Map place={play.game.place} on.key_at={bring_into_view(value)}/>
      </div>
    </Zoomable>
  </div>
}

// Moves the frame's middle no further than it takes to show the square at `center`, and those
// beside it. The middle goes from 0 to 1 along a side of the picture.
fn middle_showing(center: Int, length: Int, middle: F64, scale: F64) -> F64 {
  half_frame = 0.5 / scale
  slack = max(0.0, half_frame - 1.5 * F64(layout.side) / F64(length))
  square = F64(center) / F64(length)
  middle.clamp(square - slack, square + slack).clamp(half_frame, 1.0 - half_frame)
}

view Map(place: Neighborhood, on.key_at: Spot) {
  <svg
    class="map"
    data-light={if clock.is_running { clock.hour.name } else { "plain" }}
    viewBox="0 {-layout.sky_height} {layout.width} {layout.height + layout.sky_height}"
    role="group"
    aria-label="The neighborhood"
  >
    <Ground land={place.land}><WornGrass land={place.land} circles={place.circles}/></Ground>
    for i, circle in place.circles key i {
      <Trails land={place.land} circle={circle}/>
    }
    <Skyline/>
    if pointing.featured is some(home) {
      <Reach land={pointing.previewed_place.land} from={home}/>
    }
    <Standing place={place}/>
    <Daylight/>
    <Ghost/>
    <HostsSmoke place={place}/>
    <Lamps place={place}/>
    <Gatherings/>
    <NameTags place={place}/>
    if pointing.featured is some(home) {
      <NearHomes land={pointing.previewed_place.land} from={home}/>
    }
    <LoneCups place={place}/>
    <Squares on.key_at={on.key_at(value)}/>
  </svg>
}

// A faint picture of what a click would build.
view Ghost() {
  spot = pointing.aimed else return

  if pointing.preview?.after is none { return }
  if toolbox.tool == :build(:tree) { <g class="shade"><Shade spot={spot}/></g> }
  <g class="to-be-built" transform={centered_on(spot)}><Sample tool={toolbox.tool}/></g>
}

view HostsSmoke(place: Neighborhood) {
  for circle in place.circles if not circle.is_alone() key circle.host().spot {
    home = circle.host().spot
    is_below_a_home = grid.offset(home, 0, -1) is some(above)
      and (place.land.at(above) == :home or pointing.previewed_place.land.at(above) == :home)
    <g class="hosting" transform={centered_on(home)}><Smoke is_low={is_below_a_home}/></g>
  }
}

view Lamps(place: Neighborhood) {
  for member in place.members() key member.spot {
    <g transform={centered_on(member.spot)}><Lamplight/></g>
  }
}

// These come after the gatherings, so that nobody sits or walks in front of a name.
view NameTags(place: Neighborhood) {
  for member in place.members() key member.spot {
    <g transform={centered_on(member.spot)}><NameTag household={member.household}/></g>
  }
}

// These are drawn last, so that no smoke, lamp or ring can hide one.
view LoneCups(place: Neighborhood) {
  for member in place.drinking_alone() key member.spot {
    if pointing.would_have_company(member.spot) { continue }
    <g class="alone" transform={centered_on(member.spot)}><LoneCup/></g>
  }
}
