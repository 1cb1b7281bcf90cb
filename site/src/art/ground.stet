// Whatever lies flat: grass, water, lanes, swept earth and shade.
import ../rules/grid { Spot }
import ../rules/land { Land, Square }
import ./layout { centered_on, every_spot, side, variety }

const directions = [(0, -1), (-1, 0), (1, 0), (0, 1)]

// `children` is drawn on the grass, but under the lanes and yards.
pub view Ground(land: Land, children: view()) {
  live stream = network(land, [:stream, :bridge], [:stream, :bridge], bend: 8)
  live lanes = network(land, [:lane, :bridge], [:lane, :bridge, :gate])

  <Cobbles/>
  <rect width={layout.width} height={layout.height} fill="#a9bd6b"/>
  for spot in every_spot {
    <Grass spot={spot} is_bare={land.at(spot) != :grass}/>
  }
  <g class="network">
    <path d={@stream} stroke="#86a05a" stroke-width="54"/>
    <path d={@stream} stroke="#69b3c4" stroke-width="40"/>
  </g>
  children()
  <path class="earth" d={earth(land)}/>
  <g class="network">
    <path d={@lanes} stroke="#9a9382" stroke-width="46"/>
    <path d={@lanes} stroke="url(#cobbles)" stroke-width="41"/>
  </g>
  for spot in every_spot {
    <g transform={centered_on(spot)}>
      match land.at(spot) {
        :stream => <path class="ripples" d="M-11-12q3 3 6 0t6 0M0 14q3 3 6 0t6 0"/>
        :bridge => <Bridge/>
        :plot => <Plot/>
        :yard => <YardLife kind={variety(spot, 7)}/>
        else => {}
      }
    </g>
  }
  <g class="shade">
    for spot in every_spot if land.at(spot) == :tree {
      <Shade spot={spot}/>
    }
  </g>
}

// A line through the middle of the squares of these kinds, which runs to those that they join. It
// goes off the edge of the map if it was heading that way.
fn network(land: Land, kinds: [Square], joins: [Square], bend: Int = 0) -> Text {
  var path = ""
  for spot in every_spot {
    if not kinds.has(land.at(spot)) { continue }
    for (across, down) in directions {
      next = land.beside(spot, across, down) else land.beside(spot, -across, -down) else continue
      if joins.has(next) {
        path += "M{layout.x(spot)} {layout.y(spot)}"
        path += "q{across * 16 + down * bend} {down * 16 + across * bend} {across * 32} {down * 32}"
      }
    }
  }

  path
}

view Cobbles() {
  <pattern id="cobbles" width="20" height="16" patternUnits="userSpaceOnUse">
    <rect width="20" height="16" fill="#b3ab9b"/>
    <rect x="1" y="1" width="8" height="6" rx="2" fill="#cdc6b6"/>
    <rect x="11" y="1" width="8" height="6" rx="2" fill="#c4bcab"/>
    <rect x="6" y="9" width="8" height="6" rx="2" fill="#d3ccbd"/>
    <rect x="-4" y="9" width="8" height="6" rx="2" fill="#c8c0b0"/>
    <rect x="16" y="9" width="8" height="6" rx="2" fill="#c8c0b0"/>
  </pattern>
}

// The faint checks help with counting squares. The flowers are Meskel daisies.
view Grass(spot: Spot, is_bare: Bool) {
  <g transform={centered_on(spot)}>
    if (grid.column(spot) + grid.row(spot)) % 2 == 0 {
      <rect x="-32" y="-32" width={side} height={side} fill="#a2b765"/>
    }
    if not is_bare {
      <g transform="translate({variety(spot, 31) - 15} {variety(spot + 200, 31) - 15})">
        <path class="tuft" d="M-4 3l-3-6M-2 3v-9M0 3l4-7"/>
        if variety(spot + 400, 4) == 0 {
          <path class="daisies" d="M9-6h0M14 1h0M6 6h0"/>
        }
      </g>
    }
  </g>
}

// The outline of all the swept earth. Each patch has round corners, except where it runs into
// another patch or up to the foot of a fence.
fn earth(land: Land) -> Text {
  var path = ""
  for spot in every_spot {
    if not is_swept(land, spot) { continue }
    (x, y) = (layout.x(spot), layout.y(spot))
    path += "M{x - 16} {y - 32}h32q16 0 16 16v32q0 16-16 16h-32q-16 0-16-16v-32q0-16 16-16Z"
    if land.at(spot) == :gate { continue }
    for down in -1..=1 {
      for across in -1..=1 {
        if runs_on(land, spot, across, down) {
          path += "M{x + across * 32 - 32} {y + down * 32 - 32}h64v64h-64Z"
        }
      }
    }
  }

  path
}

// A tree or a plot that lies in a yard has earth around it.
fn is_swept(land: Land, spot: Spot) -> Bool {
  if land.at(spot) is not :tree | :plot { return land.at(spot) is :yard | :home | :gate }
  grid.adjacent(spot).all(next => land.at(next) is :yard | :home | :fence | :gate)
}

fn runs_on(land: Land, spot: Spot, across: Int, down: Int) -> Bool {
  if (across, down) == (0, 0) { return false }
  for (x, y) in [(across, 0), (0, down), (across, down)] {
    next = grid.offset(spot, x, y) else return false
    if not is_swept(land, next) and land.at(next) != :fence { return false }
  }

  true
}

pub view Shade(spot: Spot) {
  <rect x={layout.x(spot) - 92} y={layout.y(spot) - 92} width="184" height="184" rx="44"/>
}

view Bridge() {
  <rect x="-33" y="-22" width="66" height="44" rx="3" fill="#b98b57"/>
  <path d="M-32 0h64" stroke="#996d3f" stroke-width="44" stroke-dasharray="1.5 6.5"/>
  <path d="M-33-22h66M-33 22h66" stroke="#76502c" stroke-width="4" stroke-linecap="round"/>
}

view Plot() {
  <g class="plot">
    <rect x="-24" y="-22" width="48" height="44" rx="3"/>
    <path class="pegs" d="M-24-21v-7M24-21v-7M-24 23v-7M24 23v-7"/>
    <path class="outline" d="M-12-1L0-11L12-1M-8-3V10H8V-3"/>
  </g>
}

// Chilies drying for berbere, a hen, water cans, a basket, or just the marks of the broom.
pub view YardLife(kind: Int) {
  <path class="broom" d="M-20 14q8 5 16 2M-17 20q8 4 15 1M6-20q8-3 15 2"/>
  match kind {
    0 => <g transform="translate(12 -12) rotate(-8)">
      <rect x="-13" y="-9" width="26" height="18" rx="2" fill="#f4e7c3"/>
      <path class="chilies" d="M-8-4l4 1M0-5l4 2M7-3l1 3M-8 3l3-2M-1 1l3 3M5 4h3"/>
    </g>
    1 => <g transform="translate(-15 -14)">
      <path fill="#fffaf0" d="M-8-6l4 3h5l1-5h4l1 7q-1 7-8 6t-7-11"/>
      <path stroke="#cf4a30" stroke-width="2.5" stroke-linecap="round" d="M3-9h2M7-6h1M-1 6v2"/>
    </g>
    2 => <g transform="translate(16 14)" fill="#f0c233" stroke="#b98d17">
      <path d="M-10 7V-4l3-3h6V7ZM1 9V-2l3-3h6V9Z"/>
    </g>
    3 => <g transform="translate(-16 -14)">
      <path fill="#d9a441" d="M-7 9l3-6l-5-5L0-11l9 9l-5 5l3 6Z"/>
      <path stroke="#b23a48" stroke-width="2" d="M-8-2H8M-4-6h8M-5 6H5"/>
    </g>
    else => {}
  }
}
