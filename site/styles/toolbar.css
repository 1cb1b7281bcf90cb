/* The row of tools above the map, and how it shrinks to fit the board. */

.toolbar, .tools { display: flex; align-items: center; gap: .4rem }
.tools { margin-right: auto }

.tool {
  gap: .4rem;
  height: 2.9rem;
  padding: 0 .7rem;
  border: 1px solid var(--rule);
  font-weight: 600;
  background: var(--sheet);
}

.tool .sample { width: 2.1rem; height: 2.1rem }
.tool.spent .sample { filter: grayscale(1); opacity: .5 }

.tool .count {
  min-width: 1.35rem;
  padding: 0 .3rem;
  border-radius: 1rem;
  font-size: .8rem;
  line-height: 1.35rem;
  color: var(--paper);
  background: var(--brew);
}

.tool.spent .count { color: var(--muted-foreground); background: var(--well) }

.tool[aria-pressed=true], .resident[aria-pressed=true] {
  border-color: var(--primary);
  box-shadow: inset 0 0 0 1.5px var(--primary);
  background: color-mix(in srgb, #f0ab00 14%, var(--sheet));
}

/* The tools lose their names where they wouldn't fit. That's sooner if there are more of them, and
   on a touch screen, where the buttons are wider. */
.tool-name { display: var(--tool-names, block) }

@container board (width <= 21rem) { .tools { --tool-names: none } }
@container board (width < 36rem) { .tools:has(.tool:nth-child(3)) { --tool-names: none } }
@container board (width <= 42rem) { .tools:has(.tool:nth-child(4)) { --tool-names: none } }
@container board (width <= 48rem) { .tools:has(.tool:nth-child(5)) { --tool-names: none } }

@media (pointer: coarse) {
  @container board (width <= 43rem) { .tools:has(.tool:nth-child(4)) { --tool-names: none } }
  @container board (width <= 52rem) { .tools:has(.tool:nth-child(5)) { --tool-names: none } }
}

/* On a small board the buttons close up, and those with no name have their count on a corner. */
@container board (width < 36rem) {
  .tools { gap: .25rem }
  .tools .tool { padding: 0 .4rem }
  .tools:has(.tool:nth-child(3)) .tool { position: relative; width: 2.7rem; padding: 0 }
  .tools:has(.tool:nth-child(3)) .count { position: absolute; inset: -.45rem -.2rem auto auto }
}

@container board (width <= 21rem) {
  .tools:has(.tool:nth-child(5)) .tool { width: 2.2rem; min-width: 0 }
}
