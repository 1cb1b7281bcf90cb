/* The board, the map's frame and the squares that are pressed. */

.board {
  container: board / inline-size;
  position: sticky;
  top: .85rem;
  display: grid;
  grid-template-columns: minmax(0, 1fr);
  gap: .6rem;
}

.frame {
  container-type: inline-size;
  overflow: hidden;
  border-radius: 14px;
  box-shadow: 0 0 0 1px #3d241733, 0 6px 18px #3d24172e;
}

/* The zoom buttons go in the sky, so that they cover no square. */
.frame :has(> [aria-label="Zoom in"]) { inset: .15rem .35rem auto auto; gap: .15rem }
.frame button { width: 1.5rem; min-width: 0; height: 1.5rem; min-height: 0; padding: 0 }

.squares rect { fill: transparent; cursor: pointer; outline: none }
.squares .open { stroke: #fff; stroke-width: 3; stroke-opacity: .8 }

@media (hover: hover) {
  .squares rect:hover { stroke: #fff; stroke-width: 3 }
}

@media (prefers-reduced-motion: no-preference) {
  .squares .open:not(:hover, :focus-visible, .chosen) { animation: beckon 2s ease-in-out infinite }
}

@keyframes beckon { 50% { opacity: .15 } }

.squares rect:focus-visible { stroke: var(--coffee); stroke-width: 4 }
.squares rect.chosen { stroke: var(--coffee); stroke-width: 6; stroke-opacity: 1 }
