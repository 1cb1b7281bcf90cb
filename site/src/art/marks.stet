// The marks on a home that say who lives there, when they're free, and who's hosting.
import ../rules/household { Hour, Household }

pub view NameTag(household: Household) {
  <g class="name-tag" transform="translate(0 -5)">
    <rect class="card-stock" x="-29" y="12" width="58" height="24" rx="5"/>
    <text y="24">{household.name}</text>
    for hour in Hour.all {
      <rect
        class="slot"
        class.free={household.free.has(hour)}
        data-hour={hour.name}
        x={Int(hour) * 13 - 25}
        y="27"
        width="11.5"
        height="6.5"
        rx="2"
      />
    }
  </g>
}

// Curls of smoke from the roasting pan. They rise from the roof into the square above, and no
// further. Low ones stay on their own square.
pub view Smoke(is_low: Bool) {
  <g class="smoke" class.low={is_low} transform="translate(-6 {if is_low { -12 } else { -24 }})">
    for i, curl in if is_low { low_curls } else { curls } key i {
      <g style.animation-delay="{F64(i) * -1.4}s">
        <path class="casing" d={curl}/>
        <path d={curl}/>
      </g>
    }
  </g>
}

const curls = [
  "M0 0c-9-8 7-13 2-21s-15-7-13 0s10 3 7-1",
  "M5-2c8-8-5-14 1-23s16-7 14 1s-10 3-7-1",
  "M1-4c-6-10 8-15 3-25s-3-15 4-14s5 9 0 7",
]

const low_curls = [
  "M-9 0c-8-4-1-7 2-9s4-5 0-7",
  "M7 0c-8-4-1-7 2-9s4-5 0-7",
  "M23 0c-8-4-1-7 2-9s4-5 0-7",
]

// One cup, and nobody to share it with. Even as it bobs, it fits between its own home's name and
// that of a home on the square above.
pub view LoneCup() {
  <g class="lone-cup" transform="translate(18 -12) scale(.92)">
    <g>
      <path class="bubble" d="M-6 12.6A14 14 0 1 0-11.5 8L-13 17Z"/>
      <path class="cup" d="M-7-1H7q0 8-5 8h-4q-5 0-5-8Z"/>
      <path class="steam" d="M0-4q-3-2 0-3.5t0-3"/>
    </g>
  </g>
}

// The clay pot in which coffee is brewed and served.
pub view Jebena() {
  <g class="jebena">
    <path d="M2-9q8-1 5 9M-5 1q-4-2-4-7" fill="none" stroke-width="2" stroke-linecap="round"/>
    <path d="M-3-12h6l-1 3v5a7 7 0 1 1-4 0v-5ZM-1-12l1-3l1 3" stroke-width=".5"/>
  </g>
}
