/* The caption, and the row that it shares with the days' buttons. */

.caption-and-days { display: flex; gap: .5rem 1rem }

/* They're stacked where a row would squeeze the caption. That's on a phone (narrow.css), beside the
   map in a short window (short.css), and on a small tablet, where a preview has its button too. */
@media (max-width: 40rem), (width > 60rem) and (max-height: 43rem) {
  .caption-and-days { flex-direction: column }
}

@media (pointer: coarse) {
  @container board (width <= 44rem) {
    .caption-and-days { flex-direction: column }
    .days { justify-content: end }
  }
}

.caption-row { flex: 1; display: flex; gap: .4rem }
.caption-row button { flex: none; height: 3.4rem; padding-inline: .7rem }

/* It has room for two lines, so that the page doesn't jump as the pointer moves. */
.caption {
  flex: 1;
  display: flex;
  align-items: center;
  min-height: 3.4rem;
  margin: 0;
  padding: .3rem .85rem;
  border-radius: var(--radius);
  font-size: .98rem;
  line-height: 1.35;
  background: var(--well);
}

.caption.refusal { color: #fff; background: var(--refusal) }
