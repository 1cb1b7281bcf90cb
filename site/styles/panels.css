/* The panels beside the map. */

.panels { display: flex; flex-direction: column; gap: 1.1rem }
.panels ul { display: grid; gap: .4rem; margin: 0; padding: 0; list-style: none }
.panels p { margin: 0 }

.panels h3, .eyebrow {
  margin: 0 0 .4rem;
  font: 700 .72rem/1.2 var(--font-sans);
  letter-spacing: .08em;
  text-transform: uppercase;
  color: var(--muted-foreground);
}

.story hgroup { display: block; margin: 0 }
.story h2 { margin: .1rem 0 .3rem; font: 700 1.8rem/1.15 var(--font-heading); outline: none }
.story .eyebrow { color: var(--primary-text) }
.story .tally { font-size: .85rem; font-weight: 600 }

/* There's a cup for each household, and it's poured once they have company. */
.cups { display: flex; flex-wrap: wrap; gap: .2rem; margin: .7rem 0 .3rem }

.cups span {
  width: 1.25rem;
  height: 1.05rem;
  border: 2px solid var(--faint);
  border-radius: 2px 2px 10px 10px;
  background: linear-gradient(#0000 50%, var(--brew) 0) 0 0 / 100% 200%;
  transition: background-position .6s;
}

.cups .poured { background-position: 0 90% }

.resident, .circle {
  display: grid;
  align-items: center;
  gap: 0 .6rem;
  border: 1px solid var(--rule);
  border-radius: var(--radius);
  background: var(--sheet);
  line-height: 1.3;
  text-align: start;
}

.resident { grid-template-columns: 2.4rem 1fr auto; width: 100%; padding: .35rem .55rem }
.resident .portrait { grid-row: span 2; width: 2.4rem; height: 2.4rem }
.resident small { grid-column: 2 / -1 }
.panels small { font-size: .8rem; font-weight: 400; color: var(--muted-foreground) }

.hours { display: flex; gap: 2px }
.hours svg { width: .85rem; height: .85rem }

.hours span {
  display: grid;
  place-items: center;
  width: 1.5rem;
  height: 1.2rem;
  border-radius: 4px;
  color: var(--faint);
  background: var(--well);
}

.hours .free { color: var(--on-hour); background: var(--hour) }

/* The open land has a long line of newcomers. Half a card shows that it scrolls. */
.newcomers ul { max-height: 23.4rem; overflow-y: auto }

.hint { margin-top: .3rem; padding: 0; border: 0; font-size: .88rem }
.hint summary { width: fit-content; gap: .4rem; padding: .15rem 0; color: var(--primary-text) }
.panels .stuck { margin-bottom: .5rem; font-weight: 600; color: var(--primary-text) }

/* The winner's ribbon heads the panels, since smoke can rise into any part of the map's sky. */
.ending { position: sticky; top: .85rem; z-index: 1 }

/* It's there for screen readers even while it's empty, and mustn't leave a gap. */
.ending:not(:has(.ribbon, .shortfall)) { position: absolute }

.ribbon {
  display: flex;
  align-items: center;
  justify-content: space-between;
  gap: .5rem;
  padding: .5rem .7rem;
  border: 2px solid #f0ab00;
  border-radius: 14px;
  background: var(--sheet);
  box-shadow: 0 6px 18px #3d241744;
}

.ribbon p { display: grid; margin: 0; line-height: 1.2 }
.ribbon strong { font: 700 1.1rem var(--font-heading) }

@media (prefers-reduced-motion: no-preference) {
  .ribbon { animation: pop .45s cubic-bezier(.3, 1.6, .6, 1) }
}
