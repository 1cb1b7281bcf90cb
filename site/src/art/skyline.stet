// The view to the north: the Entoto hills, their eucalyptus, and the city below them.
import ./layout { variety }

pub view Skyline() {
  <linearGradient id="sky" x2="0" y2="1">
    <stop class="sky-top" offset="0"/>
    <stop class="sky-bottom" offset="1"/>
  </linearGradient>
  <rect y={-layout.sky_height} width={layout.width} height={layout.sky_height} fill="url(#sky)"/>
  <path class="clouds" d="M96-62h62M116-69h26M500-66h70M524-73h30M770-60h48"/>
  <path
    fill="#a3bcb8"
    d="M0-36Q60-62 130-46T260-54Q330-76 410-52T560-44Q650-70 730-50T896-52V0H0Z"
  />
  <path fill="#86a88f" d="M0-22Q90-46 190-30T380-28Q470-16 560-26T740-30Q830-42 896-26V0H0Z"/>
  <City/>
  for i in 0..46 {
    // The trees leave a gap for the city.
    x = i * 14 + variety(i, 9) + if i < 32 { 0 } else { 256 }
    tall = 10 + variety(i + 50, 7)
    <ellipse
      cx={x}
      cy={-tall + 2}
      rx="8"
      ry={tall}
      fill={if i % 3 == 0 { "#557f5c" } else { "#679168" }}
    />
  }
  <path fill="#7fa25f" d="M0-5Q120-10 240-5T480-6T700-5T896-6V2H0Z"/>
}

view City() {
  <g transform="translate(450 0)">
    <path
      fill="#c9d2cf"
      d="M6 0v-24h18V0M52 0v-38h16V0M96 0v-52l7-9l7 9V0M150 0v-42h20V0M214 0v-27h24V0"
    />
    <path
      fill="#ece3d0"
      d="M26 0v-17h24V0M70 0v-28h22V0M114 0v-33h17V0M130 0v-18h18V0M234 0v-15h16V0"
    />
    <path
      stroke="#9fb0ae"
      stroke-width="2"
      stroke-dasharray="2 3"
      d="M57-4v-31M63-4v-31M103-4v-46M156-4v-35M164-4v-35M77-4v-21M85-4v-21M122-4v-26"
    />
    <path fill="#f3ead7" d="M176 0v-18h32V0"/>
    <path fill="#6f9f98" d="M180-18a12 13 0 0 1 24 0ZM191-30v-8h2v8M189-36h6v2h-6"/>
  </g>
}
