// Painted houses with tin roofs. A household's colors come from its name, so its house looks the
// same wherever it's drawn.
import ./layout { variety }

const walls: [Literal] = [
  "#fbf1dc", "#8fd0c5", "#f4b9a7", "#f6d878", "#a9c6ec", "#fbf1dc", "#cfe3a0",
]

const roofs: [Literal] = ["#b5573a", "#8fa0a8", "#4f84b0", "#c47a45", "#a8453c"]
const doors: [Literal] = ["#2d6ea8", "#2c7d58", "#7b3f26"]

const windows = "M-18-4h8v8h-8ZM11-4h8v8h-8Z"

pub fn seed_of(name: Str) -> Int { name.bytes.sum(byte => Int(byte)) + name.size * 51 }

// The glow of a house's windows, which is drawn over the dusk and shows only in the evening.
pub view Lamplight() {
  <g class="lamplight" transform="translate(0 -4)">
    <path class="glow" d="M-14 0h0M15 0h0"/>
    <path d={windows}/>
  </g>
}

pub view House(name: Str) {
  live seed = seed_of(name)
  live roof = roofs[variety(@seed, roofs.size)]
  live door = doors[variety(@seed, doors.size)]

  <g class="house" transform="translate(0 -4)">
    <rect class="cast-shadow" x="-24" y="8" width="54" height="9" rx="4"/>
    <rect x="-23" y="-13" width="46" height="26" fill={walls[variety(@seed, walls.size)]}/>
    <path class="cast-shadow" d="M-23 8h46v5h-46ZM-23-13h46v6h-46Z"/>
    <rect x="-5" y="-5" width="11" height="18" rx="1" fill={@door}/>
    <path class="windows" d={windows}/>
    if variety(@seed, 4) == 0 {
      <path d="M18-30l3-8" stroke="#6d6a66" stroke-width="1.5"/>
      <ellipse cx="21" cy="-38" rx="6" ry="4" transform="rotate(35 21 -38)" fill="#f4f1ea"/>
    }
    if variety(@seed, 2) == 0 {
      <path d="M-28-10l12-22h32l12 22Z" fill={@roof}/>
      <path
        class="ridges"
        d="M-20-10l9-22M-12-10l5-22M-4-10l2-22M4-10l-2-22M12-10l-5-22M20-10l-9-22"
      />
      <path class="eaves" d="M-28-10h56M-16-32h32"/>
    } else {
      <path d="M-28-10l3-21h50l3 21Z" fill={@roof}/>
      <path d="M4-10v-21h14l2 21Z" fill="#fff" opacity=".2"/>
      <path class="ridges" d="M-20-10l2-21M-12-10l1-21M-4-10v-21M4-10v-21M12-10l-1-21M20-10l-2-21"/>
      <path class="eaves" d="M-28-10h56M-25-31h50"/>
    }
  </g>
}
