// The footpaths that neighbors wear between their doors.
import ../rules/circle { Circle }
import ../rules/grid { Spot }
import ../rules/land { Land }
import ../rules/walks
import ./layout

pub data Point { x: Int, y: Int }

// The points along the walk from one member's door to another's.
pub fn waypoints(land: Land, from: Spot, to: Spot) -> List<Point> {
  walk = walks.easy_walk(land, from, to) else panic("members of a circle are near each other")
  route = if from < to { walk.route } else { walk.route.reversed() }
  [doorstep(from)]
    + route.map(spot => Point { x: layout.x(spot), y: layout.y(spot) })
    + [doorstep(to)]
}

fn doorstep(spot: Spot) -> Point { Point { x: layout.x(spot), y: layout.y(spot) + 6 } }

// A line through the points, with its corners rounded off.
fn curve(points: [Point]) -> Text {
  var path = "M{points[0].x} {points[0].y}"
  for i in 1..points.size - 1 {
    (before, here, after) = (points[i - 1], points[i], points[i + 1])
    path += "L{(before.x + here.x) / 2} {(before.y + here.y) / 2}"
    path += "Q{here.x} {here.y} {(here.x + after.x) / 2} {(here.y + after.y) / 2}"
  }

  path + "L{points[points.size - 1].x} {points[points.size - 1].y}"
}

// The grass is worn between every pair of members, whoever is hosting today.
pub view WornGrass(land: Land, circles: [Circle]) {
  <g class="worn">
    for i, circle in circles key i {
      for a in circle.members key a.spot {
        for b in circle.members if a.spot < b.spot key b.spot {
          <path d={curve(waypoints(land, a.spot, b.spot))}/>
        }
      }
    }
  </g>
}

// The way from each guest's door to today's host. Each hour keeps to its own side of the path, so
// that circles which share a lane don't hide each other.
pub view Trails(land: Land, circle: Circle) {
  live aside = Int(circle.hour()) * 6 - 9

  <g class="trails" data-hour={circle.hour().name} transform="translate({@aside} {@aside / 2})">
    for guest in circle.guests() key guest.spot {
      // It's drawn from the host's end, so that the dots line up where two guests share the way.
      path = curve(waypoints(land, circle.host().spot, guest.spot))
      <path class="casing" d={path}/>
      <path class="trail" d={path}/>
    }
  </g>
}
