/* The dialog that says how to play. */

.masthead .help { color: inherit }
.masthead .help:hover { background: #fbf1dc22 }

.guide { width: min(40rem, 100vw - 1.5rem); max-width: none; background: var(--sheet) }
.guide h2 { font: 700 1.6rem/1.2 var(--font-heading); outline: none }
.guide h3 { margin: 1rem 0 0; color: var(--primary-text) }
.guide :is(p, ul, dl) { margin: .4rem 0 0 }
.guide ul { padding-left: 1.2rem }
.guide .shortcuts { display: grid; grid-template-columns: 1fr 1fr; gap: 0 2rem }

.key, .crossings { display: grid; grid-template-columns: repeat(auto-fit, minmax(7rem, 1fr)); gap: .4rem }

.key span, .crossings div {
  display: flex;
  align-items: center;
  justify-content: center;
  gap: .4rem;
  padding: .35rem .5rem;
  border-radius: 8px;
  font-size: .85rem;
  font-weight: 600;
}

.key span { color: var(--on-hour); background: var(--hour) }
.crossings :is(dt, dd) { margin: 0; font: inherit; color: var(--coffee) }
.crossings dd { font-size: 1.15rem }
.crossings [data-square=grass] { background: #b5c87c }
.crossings [data-square=lane] { background: #cdc6b6 }
.crossings [data-square=gate] { background: #9cc8ea }
.crossings [data-square=yard] { background: #e2c08f }
