/* The map's frame, the tools above it and the caption below it. */

.board {
  container: board / inline-size;
  position: sticky;
  top: .85rem;
  display: grid;
  grid-template-columns: minmax(0, 1fr);
  gap: .6rem;
}

.frame {
  container-type: inline-size;
  overflow: hidden;
  border-radius: 14px;
  box-shadow: 0 0 0 1px #3d241733, 0 6px 18px #3d24172e;
}

/* The zoom buttons go in the sky, so that they cover no square. */
.frame :has(> [aria-label="Zoom in"]) { inset: .15rem .35rem auto auto; gap: .15rem }
.frame button { width: 1.5rem; min-width: 0; height: 1.5rem; min-height: 0; padding: 0 }

.toolbar, .tools { display: flex; align-items: center; gap: .4rem }
.tools { margin-right: auto }

.tool {
  gap: .4rem;
  height: 2.9rem;
  padding: 0 .7rem;
  border: 1px solid var(--rule);
  font-weight: 600;
  background: var(--sheet);
}

.tool .sample { width: 2.1rem; height: 2.1rem }
.tool.spent .sample { filter: grayscale(1); opacity: .5 }

.tool .count {
  min-width: 1.35rem;
  padding: 0 .3rem;
  border-radius: 1rem;
  font-size: .8rem;
  line-height: 1.35rem;
  color: var(--paper);
  background: var(--brew);
}

.tool.spent .count { color: var(--muted-foreground); background: var(--well) }

.tool[aria-pressed=true], .resident[aria-pressed=true] {
  border-color: var(--primary);
  box-shadow: inset 0 0 0 1.5px var(--primary);
  background: color-mix(in srgb, #f0ab00 14%, var(--sheet));
}

.squares rect { fill: transparent; cursor: pointer; outline: none }
.squares .open { stroke: #fff; stroke-width: 3; stroke-opacity: .8 }

@media (hover: hover) {
  .squares rect:hover { stroke: #fff; stroke-width: 3 }
}

@media (prefers-reduced-motion: no-preference) {
  .squares .open:not(:hover, :focus-visible, .chosen) { animation: beckon 2s ease-in-out infinite }
}

@keyframes beckon { 50% { opacity: .15 } }

.squares rect:focus-visible { stroke: var(--coffee); stroke-width: 4 }
.squares rect.chosen { stroke: var(--coffee); stroke-width: 6; stroke-opacity: 1 }

.under-map { display: flex; align-items: center; gap: 1rem }

.caption-row { flex: 1; display: flex; gap: .4rem }
.caption-row button { flex: none; height: 3.4rem; padding-inline: .7rem }

/* It has room for two lines, so that the page doesn't jump as the pointer moves. */
.caption {
  flex: 1;
  display: flex;
  align-items: center;
  min-height: 3.4rem;
  margin: 0;
  padding: .3rem .85rem;
  border-radius: var(--radius);
  font-size: .98rem;
  line-height: 1.35;
  background: var(--well);
}

.caption.refusal { color: #fff; background: #a5352a }
