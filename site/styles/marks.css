/* What the map shows of the circles: their paths, their names and their smoke. */

.worn, .trails, .smoke { fill: none; stroke-linecap: round; stroke-linejoin: round }
.worn { stroke: #d9c58d; stroke-width: 22; opacity: .85 }
.trails .casing { stroke: #fffaf0; stroke-width: 8.5; stroke-dasharray: 0 10 }
.trails .trail { stroke: var(--hour); stroke-width: 6; stroke-dasharray: 0 10 }

.name-tag .card-stock { fill: #fffaf0; stroke: #3d241744 }
.name-tag text { font-size: 12px; font-weight: 700; text-anchor: middle; fill: var(--coffee) }
.name-tag .slot { fill: #eae1d0 }
.name-tag .slot.free { fill: var(--hour) }

.smoke path { stroke: #fff; stroke-width: 4 }
.smoke .casing { stroke: #4c4640; stroke-width: 6.5; opacity: .3 }
.smoke.low path { stroke-width: 3.2 }
.smoke.low .casing { stroke: #2a160c; stroke-width: 5.8; opacity: .75 }
.jebena { fill: #2b1a12; stroke: #2b1a12 }

.lone-cup .bubble { fill: #b23a2e; stroke: #fffaf0; stroke-width: 2; stroke-linejoin: round }
.lone-cup .cup { fill: #fffaf0 }
.lone-cup .steam { fill: none; stroke: #fffaf0; stroke-width: 1.5; stroke-linecap: round }

@media (prefers-reduced-motion: no-preference) {
  .smoke > g { animation: rise 4.2s ease-out infinite }
  .smoke.low > g { animation-name: rise-low }
  .lone-cup > g { animation: bob 2.4s ease-in-out infinite }
}

@keyframes rise {
  from { scale: .45; opacity: 0 }
  20%, 70% { opacity: 1 }
  to { scale: 1.25; translate: 3px -14px; opacity: 0 }
}

@keyframes rise-low {
  from { scale: 1 .5; opacity: 0 }
  10%, 85% { opacity: 1 }
  to { scale: 1 1.05; opacity: 0 }
}

@keyframes bob { 50% { translate: 0 -3px } }

/* What's shown while the player points at something. */

.reach rect { fill: #fffbe9; opacity: .55 }
.reach text { font-size: 17px; font-weight: 700; text-anchor: middle; fill: var(--coffee) }
.featured rect { fill: none; stroke: var(--coffee); stroke-width: 3 }
.near rect { fill: var(--coffee); stroke: #fffaf0; stroke-width: 1.5 }
.near text { font-size: 11px; font-weight: 700; text-anchor: middle; fill: #fffaf0 }
.to-be-built { opacity: .8 }
