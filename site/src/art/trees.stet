// Shade trees. Most are jacarandas in flower, and the rest are wanza.
import ../rules/grid { Spot }
import ./layout { variety }

pub table Species | dark: Literal | middle: Literal | light: Literal {
  jacaranda       | "#7561b8"     | "#927ed3"       | "#bcacee"
  wanza           | "#3e7247"     | "#548f55"       | "#86b76c"
}

// The clumps of leaves, each as its middle and its radius.
const clumps = [(-19, -11, 14), (19, -12, 14), (-10, -25, 15), (11, -26, 15), (0, -10, 16)]

// Wanza grow only around the edge of the map.
pub fn species_at(spot: Spot) -> Species {
  if grid.adjacent(spot).size < 4 and variety(spot, 2) == 0 { :wanza } else { :jacaranda }
}

pub view Tree(species: Species, seed: Int = 0) {
  <g class="tree">
    <ellipse class="cast-shadow" cy="21" rx="21" ry="7"/>
    <path class="dapple" stroke={species.light} d="M-21 22h0M14 27h0M23 17h0M-10 28h0"/>
    <path fill="#6b4a32" d="M-6 22q4-10 1-18l-8-9h6l6 7l6-8h6l-8 11q-1 9 3 17Z"/>
    <g class="crown" style.animation-delay="{-variety(seed, 6)}s">
      for i, (x, y, radius) in clumps key i {
        <circle cx={x} cy={y} r={radius} fill={species.dark}/>
      }
      for i, (x, y, radius) in clumps key i {
        <circle cx={x - 1} cy={y - 3} r={radius - 3} fill={species.middle}/>
      }
      <path
        class="dapple"
        stroke={species.light}
        d="M-16-33h4M-7-36h0M8-35h4M18-29h0M-25-18h3M-5-21h3M5-16h0M21-19h3M-15-12h0"
      />
    </g>
  </g>
}
