/* A season's standings, calendar and diary, and what's said when one is lost. */

.standings dl { display: flex; gap: .4rem; margin: 0 0 .8rem }
.standings :is(dt, dd) { margin: 0; color: inherit }
.standings dt { font-size: .85rem }
.standings dd { font: 700 1.2rem var(--font-heading) }

.standings dl div {
  flex: auto;
  display: flex;
  align-items: center;
  justify-content: space-between;
  gap: .6rem;
  padding: .3rem .7rem;
  border-radius: var(--radius);
  background: var(--well);
}

.standings dl .any { color: #fff; background: var(--refusal) }
.yet-to-host { font-size: .85rem; line-height: 1.35 }

.dated {
  overflow: hidden;
  margin: 0;
  padding: 0;
  border: 1px solid var(--rule);
  border-radius: var(--radius);
  font-size: .85rem;
  line-height: 1.3;
  background: var(--sheet);
}

.dated li { display: grid; grid-template-columns: 3.6rem 1fr; margin: 0; padding: .25rem .6rem }
.dated li + li { border-top: 1px solid var(--rule) }
.dated .past { color: var(--muted-foreground) }
.dated [aria-current=true] { background: color-mix(in srgb, #f0ab00 22%, var(--sheet)) }
.dated em { display: block; font-style: normal; color: var(--primary-text) }
.calendar p { grid-column: 2; display: flex; align-items: start; justify-content: space-between; gap: .4rem }
.calendar p + p { margin-top: .2rem }

.shortfall {
  padding: .5rem .7rem;
  border: 2px solid var(--refusal);
  border-radius: 14px;
  line-height: 1.3;
  background: var(--sheet);
}

.shortfall strong { display: block }
