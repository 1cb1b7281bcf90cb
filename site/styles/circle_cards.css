/* The circles' cards, their names to choose a host from, and the reason for a refused choice. */

.circle { grid-template-columns: 4.4rem 1fr; overflow: hidden }
.circle strong { align-self: end; padding-top: .35rem }
.circle small { align-self: start; padding-bottom: .35rem }

.circle .when {
  display: grid;
  grid-row: span 2;
  place-content: center;
  justify-items: center;
  height: 100%;
  font-size: .72rem;
  font-weight: 700;
  color: var(--on-hour);
  background: var(--hour);
}

/* In a season, a card also has a row of names to choose the host from. */
.circle:has(.host-choice) .when { grid-row: span 3 }
.panels .how-to-choose { margin: -.3rem 0 .4rem }
.host-choice { display: flex; flex-wrap: wrap; gap: .25rem; padding: 0 .3rem .5rem 0 }

.host-choice button {
  height: 1.9rem;
  min-height: 0;
  padding: 0 .5rem;
  border: 1px solid var(--hour);
  border-radius: 2rem;
  font-size: .82rem;
  background: var(--sheet);
}

.host-choice [aria-pressed=true] { color: var(--on-hour); background: var(--hour) }
.host-choice .barred { border: 1px dashed var(--faint); color: var(--muted-foreground) }

@media (pointer: coarse) {
  .host-choice button { height: 2.75rem; padding: 0 .8rem }
}

/* src/refused_choice.stet decides where this goes. */
.refused-choice {
  z-index: 2;
  padding: .5rem .7rem;
  border-radius: var(--radius);
  font-size: .9rem;
  line-height: 1.35;
  color: #fff;
  background: var(--refusal);
}

/* Tab brings a name out from under it. */
.circles:has(.refused-choice) button { scroll-margin-bottom: 5rem }
