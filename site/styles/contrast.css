/* With forced colors, the browser drops our fills. Each one that means something is drawn again
   here, in the colors of the person's own theme. */

@media (forced-colors: active) {
  /* The look exempts a chosen control from the theme, along with all that's in it. */
  :is(.tool, .resident, .host-choice button)[aria-pressed=true],
  .masthead [role=tab][aria-selected=true] {
    border-color: Highlight;
    outline-color: CanvasText;
    box-shadow: none;
    color: HighlightText;
    background: Highlight;
  }

  .page [aria-pressed=true] small { color: inherit }
  .page .tool .count { color: CanvasText; background: Canvas }

  .hours, .cups { forced-color-adjust: none }
  .hours { padding: 1px; border-radius: 5px; background: Canvas }
  .hours span { color: CanvasText; background: Canvas }
  .hours .free { color: Canvas; background: CanvasText }
  .cups span { border-color: CanvasText; background: Canvas }
  .cups .poured { background: CanvasText }

  /* The map keeps its own colors, so the guide's key to them does too. */
  .name-tag .slot.free { stroke: var(--coffee) }
  .key svg { forced-color-adjust: none; color: var(--on-hour); background: var(--hour) }

  .caption, .standings dl div { border: 1px solid }
  .caption.refusal, .refused-choice, .standings dl .any { border: 3px solid }
  .dated [aria-current=true] { outline: 3px solid Highlight; outline-offset: -3px }
}
