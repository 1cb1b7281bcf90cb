/* The calendar's controls, the light of each hour, and the people who are out and about. */

.days { display: flex; align-items: center; gap: .4rem }
.days button { background: var(--sheet); border-color: var(--rule) }
.days button:first-of-type { width: 5.8rem }
.today { display: grid; min-width: 3.9rem; margin: 0; line-height: 1.15; text-align: center }
.today strong { font: 700 1.15rem var(--font-heading); white-space: nowrap }

.daylight { fill: #fff; mix-blend-mode: multiply; transition: fill 1.2s }
.sky-top, .sky-bottom { transition: stop-color 1.2s }
.lamplight { fill: #ffe27a; opacity: 0; transition: opacity 1.2s }
.lamplight .glow { stroke: #ffc23d; stroke-width: 20; stroke-linecap: round; opacity: .35 }

[data-light=morning] .daylight { fill: #fff0ec }
[data-light=morning] .sky-bottom { stop-color: #ffcdb4 }
[data-light=noon] .sky-top { stop-color: #62b4ec }
[data-light=afternoon] .daylight { fill: #ffeccb }
[data-light=afternoon] .sky-bottom { stop-color: #ffdc92 }
[data-light=evening] .daylight { fill: #b9b6ec }
[data-light=evening] .sky-top { stop-color: #5654a8 }
[data-light=evening] .sky-bottom { stop-color: #ff9d63 }
[data-light=evening] .lamplight { opacity: 1 }

.strewn-grass { fill: #74b24f; stroke: #3f8438; stroke-width: 4; stroke-dasharray: 1.5 2.5 }
.shawl { fill: #fffdf6; stroke: #3d241788 }

@media (prefers-reduced-motion: no-preference) {
  .gathering, .guest { animation: appear .4s }
  .walking .figure { animation: stride .36s ease-in-out infinite alternate }
}

@keyframes appear { from { opacity: 0 } }
@keyframes stride { from { rotate: -5deg } to { rotate: 5deg; translate: 0 -2px } }
