/* The picture of the neighborhood. */

/* The zoomable part shrinks to fit what it holds, so this takes its width from the frame. */
.map-holder { width: 100cqw }
.map { display: block; width: 100%; user-select: none; -webkit-user-select: none }

.sky-top { stop-color: #8ec7e6 }
.sky-bottom { stop-color: #f4eed6 }
.clouds { stroke: #fff; stroke-width: 9; stroke-linecap: round; opacity: .7 }

.network, .tuft, .daisies, .broom, .chilies { fill: none; stroke-linecap: round }
.ripples { fill: none; stroke: #d5f0f2; stroke-width: 2; stroke-linecap: round }
.tuft { stroke: #839c4d; stroke-width: 1.8 }
.daisies { stroke: #ffd93b; stroke-width: 5 }
.earth { fill: #e2c08f }
.broom { stroke: #d0a973; stroke-width: 1.5 }
.chilies { stroke: #c0311f; stroke-width: 3 }
.shade { fill: #23403f; opacity: .15 }

.plot rect { fill: #cfcf8d; stroke: #fffbe9; stroke-width: 2; stroke-dasharray: 6 4 }
.plot path { fill: none; stroke-linecap: round; stroke-linejoin: round }
.plot .pegs { stroke: #76502c; stroke-width: 3.5 }
.plot .outline { stroke: #8a8446; stroke-width: 2.5 }

.cast-shadow { fill: #2c2a17; opacity: .18 }
.corrugation { stroke: #1d2b2e; stroke-dasharray: 1.5 2.5; opacity: .2 }
.fence .rail { stroke: #f1f4ee; stroke-width: 1.5; opacity: .7 }
.fence .post { fill: #80603f }
.gate .door { fill: #3b8fd0; stroke: #1f5c92; stroke-width: 1.5; stroke-linejoin: round }
.gate .arch { fill: none; stroke: #1f5c92; stroke-width: 2.5 }
.dapple { stroke-width: 4.5; stroke-linecap: round }
.windows { fill: #48413f; stroke: #fffaf0; stroke-width: 1.5 }
.ridges { stroke: #2a160c; stroke-width: 1.2; opacity: .25 }
.eaves { stroke: #2a160c; stroke-width: 2; stroke-linecap: round; opacity: .4 }

@media (prefers-reduced-motion: no-preference) {
  .map :is(.house, .tree, .gate) { animation: pop .35s cubic-bezier(.3, 1.6, .6, 1) }
  .map .crown { animation: sway 6s ease-in-out infinite }
}

@keyframes pop { from { scale: .6; opacity: 0 } }
@keyframes sway { 50% { rotate: 2deg } }
