// A circle's hour: the guests walk over, sit around the pot, and walk home again.
import ../rules/circle { Circle, Member }
import ../rules/grid { Spot }
import ../rules/land { Land }
import ./footpaths { Point, waypoints }
import ./houses { seed_of }
import ./layout { centered_on, variety }
import ./marks { Jebena }

// The share of the hour that's spent on the way there, and again on the way back.
const walking = 0.3

// Where each guest sits, from the middle of the host's square. Their heads show over its name.
const stools = [(-24, 18), (24, 18), (-34, 23), (34, 23)]

const borders: [Literal] = ["#b23a2e", "#2c7d58", "#e9a800", "#2d6ea8", "#8e4aa8"]
const skins: [Literal] = ["#8a5433", "#6f4126", "#a0673f"]

pub view Gathering(land: Land, circle: Circle, elapsed: F64) {
  live progress = (min(elapsed, 1.0 - elapsed) / walking).clamp(0.0, 1.0)

  // Fresh grass is strewn on the ground for the ceremony.
  <g class="gathering" transform={centered_on(circle.host().spot)}>
    <ellipse class="strewn-grass" cy="19" rx="35" ry="16"/>
    <g transform="translate(-7 14)"><Figure name={circle.host().household.name}/></g>
    <g transform="translate(9 1) scale(.8)"><Jebena/></g>
  </g>
  for i, guest in circle.guests() key guest.spot {
    <Guest land={land} guest={guest} host={circle.host().spot} stool={i} progress={@progress}/>
  }
}

view Guest(land: Land, guest: Member, host: Spot, stool: Size, progress: F64) {
  live seat = Point { x: layout.x(host) + stools[stool].0, y: layout.y(host) + stools[stool].1 }
  live way = waypoints(land, guest.spot, host) + [@seat]
  live position = along(@way, progress)

  <g
    class="guest"
    class.walking={progress < 1.0}
    transform="translate({@position.0.to_fixed(1)} {@position.1.to_fixed(1)})"
  >
    <Figure name={guest.household.name}/>
  </g>
}

// The place that's a given share of the way along a line of points.
fn along(points: [Point], share: F64) -> (F64, F64) {
  legs = share * F64(points.size - 1)
  leg = legs.floor().to_int_clamped(0, points.size - 2)
  (from, to, rest) = (points[leg], points[leg + 1], legs - F64(leg))
  (F64(from.x) + F64(to.x - from.x) * rest, F64(from.y) + F64(to.y - from.y) * rest)
}

// Someone in a white cotton shawl with a woven border.
view Figure(name: Str) {
  <ellipse class="cast-shadow" rx="8" ry="3"/>
  <g class="figure">
    <path class="shawl" d="M-8 0q0-18 8-18t8 18Z"/>
    <path
      d="M-7.5-3h15M-4-15l10 8"
      stroke-width="2"
      stroke={borders[variety(seed_of(name), borders.size)]}
    />
    <circle cy="-22.5" r="6" fill="#21140e"/>
    <circle cy="-20.5" r="4.6" fill={skins[variety(seed_of(name), skins.size)]}/>
  </g>
}
