// Fences of corrugated tin, and the gates in them.
import ../rules/grid { Spot }
import ../rules/land { Land }
import ./layout { variety }

// Each side of a square on which the fence goes on.
pub data Joins { up: Bool, left: Bool, right: Bool, down: Bool }

pub fn joins(land: Land, spot: Spot) -> Joins {
  Joins {
    up: is_fenced(land, spot, 0, -1),
    left: is_fenced(land, spot, -1, 0),
    right: is_fenced(land, spot, 1, 0),
    down: is_fenced(land, spot, 0, 1),
  }
}

// A straight fence that reaches the edge of the map goes on beyond it.
fn is_fenced(land: Land, spot: Spot, across: Int, down: Int) -> Bool {
  if land.beside(spot, across, down) is some(next) { return next is :fence | :gate }
  land.beside(spot, -across, -down) is some(:fence | :gate)
    and land.beside(spot, down, across) is not some(:fence | :gate)
    and land.beside(spot, -down, -across) is not some(:fence | :gate)
}

const paints: [Literal] = ["#b9c4c4", "#4f9a6c", "#b9c4c4", "#e3c04a", "#a5b3b6", "#b9794f"]

pub view Fence(joins: Joins, seed: Int) {
  <g class="fence">
    if joins.up { <EdgeOn top={-44}/> }
    if joins.left {
      <Sheet left={-32} paint={paints[variety(seed, paints.size)]}/>
    }
    if joins.right {
      <Sheet left={0} paint={paints[variety(seed + 300, paints.size)]}/>
    }
    <rect class="post" x="-3.5" y="-18" width="7" height="31" rx="2"/>
    if joins.down { <EdgeOn top={-12}/> }
  </g>
}

view Sheet(left: Int, paint: Literal) {
  <rect class="cast-shadow" x={left} y="11" width="32" height="5"/>
  <rect x={left} y="-13" width="32" height="25" fill={paint}/>
  <path class="corrugation" stroke-width="25" d="M{left} -0.5h32"/>
  <path class="rail" d="M{left} -13h32"/>
}

// A fence that runs away from the viewer shows only its top.
view EdgeOn(top: Int) {
  <rect class="cast-shadow" x="3" y={top + 12} width="7" height="32"/>
  <rect x="-4" y={top} width="8" height="32.5" fill="#a5b3b6"/>
  <path class="corrugation" stroke-width="8" d="M0 {top}v32"/>
}

// The doors always stand open.
pub view Gate(joins: Joins) {
  <g class="gate">
    if joins.up {
      <Pillar x={0} y={-24}/>
      <path class="door" d="M5-42l21-5v18l-21 5ZM12-44v18M19-45v18"/>
    }
    if joins.left and joins.right {
      <path class="arch" d="M-27-18Q0-42 27-18M-6-30a6 6 0 0 1 12 0"/>
    }
    if joins.left {
      <path class="door" d="M-23-11l12 9v24l-12-10ZM-17-6v23"/>
      <Pillar x={-27} y={12}/>
    }
    if joins.right {
      <path class="door" d="M23-11l-12 9v24l12-10ZM17-6v23"/>
      <Pillar x={27} y={12}/>
    }
    if joins.down {
      <path class="door" d="M5 17l21 5v18l-21-5ZM12 19v18M19 20v18"/>
      <Pillar x={0} y={38}/>
    }
  </g>
}

view Pillar(x: Int, y: Int) {
  <g transform="translate({x} {y})">
    <rect x="-6" y="-26" width="12" height="27" rx="1.5" fill="#efe6d3" stroke="#a3957b"/>
    <rect x="-7.5" y="-30" width="15" height="6" rx="2" fill="#b5573a"/>
  </g>
}
