/* The picture of the neighborhood. */

.map { display: block; width: 100%; user-select: none; -webkit-user-select: none }

.sky-top { stop-color: #8ec7e6 }
.sky-bottom { stop-color: #f4eed6 }
.clouds { stroke: #fff; stroke-width: 9; stroke-linecap: round; opacity: .7 }

.network, .tuft, .daisies, .broom, .chilies { fill: none; stroke-linecap: round }
.ripples { stroke: #d5f0f2; stroke-width: 2; stroke-dasharray: 0 12 8 44 }
.tuft { stroke: #839c4d; stroke-width: 1.8 }
.daisies { stroke: #ffd93b; stroke-width: 5 }
.earth { fill: #e2c08f }
.broom { stroke: #d0a973; stroke-width: 1.5 }
.chilies { stroke: #c0311f; stroke-width: 3 }
.shade { fill: #23403f; opacity: .15 }

.plot rect { fill: #cfcf8d; stroke: #fffbe9; stroke-width: 2; stroke-dasharray: 6 4 }
.plot path { fill: none; stroke-linecap: round; stroke-linejoin: round }
.plot .pegs { stroke: #76502c; stroke-width: 3.5 }
.plot .outline { stroke: #8a8446; stroke-width: 2.5 }
