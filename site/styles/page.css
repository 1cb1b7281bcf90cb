/* The frame of the page: its masthead, and where the map and the panels go. */

html, body { background: var(--paper) }

.masthead {
  display: flex;
  flex-wrap: wrap;
  align-items: center;
  gap: .5rem 1.5rem;
  padding: .6rem 1.25rem calc(.6rem + 10px);
  color: #fbf1dc;
  /* The band along the bottom is a tibeb, the woven border of a cotton shawl. */
  background:
    conic-gradient(from 135deg at 50% 15%, #e9a800 90deg, #0000 0) 0 100% / 16px 10px repeat-x,
    conic-gradient(from -45deg at 50% 85%, #2c7d58 90deg, #0000 0) 8px 100% / 16px 10px repeat-x,
    linear-gradient(#b23a2e 0 0) 0 100% / 100% 10px no-repeat,
    var(--coffee);
}

.masthead h1 {
  margin: 0 auto 0 0;
  padding-left: 2.9rem;
  font-size: 1.45rem;
  line-height: 2.25rem;
  background: url(/jebena.svg) 0 50% / 2.25rem no-repeat;
}

.masthead [role=tablist] { gap: .35rem; border: 0; box-shadow: none; overflow: visible }

.masthead [role=tab] {
  position: relative;
  justify-content: center;
  width: 2.1rem;
  height: 2.1rem;
  min-height: 0;
  margin: 0;
  padding: 0;
  border: 1px solid #fbf1dc55;
  border-radius: 50%;
  box-shadow: none;
  color: inherit;
}

.masthead [role=tab]:hover { background: #fbf1dc22 }
.masthead [role=tab][aria-selected=true] { color: var(--coffee); background: #fbf1dc }
.chapter-number { display: grid; place-items: center; width: 100%; height: 100% }

.masthead .won {
  position: absolute;
  inset: auto -.25rem -.2rem auto;
  display: grid;
  padding: .12rem;
  border-radius: 50%;
  color: var(--coffee);
  background: #f0ab00;
}

.masthead .won svg { width: .7rem; height: .7rem; stroke-width: 4 }
.masthead :focus-visible { outline-color: #e9a800 }

.chapter {
  /* The map is as large as it can be without pushing its controls out of the window. */
  --map-width: max(36rem, (100dvh - 14rem) * var(--map-shape));
  display: grid;
  grid-template-columns: minmax(0, var(--map-width)) minmax(19rem, 24rem);
  justify-content: center;
  align-items: start;
  gap: 1.5rem;
  margin: 0;
  padding: .85rem 1.25rem;
}
