/* In a short, wide window, the caption and the days' buttons go beside the map. A long caption has
   room there, and the map can be as tall as the tools leave it. */

@media (width > 60rem) and (max-height: 43rem) {
  .chapter {
    --map-width: clamp(24rem, (100dvh - 5.25rem) * var(--map-shape), 39.5rem);
    grid-template-columns: minmax(0, calc(var(--map-width) + 14rem)) 19rem;
    gap: 1rem;
    padding-inline: .75rem;
  }

  .board { grid-template-columns: minmax(0, var(--map-width)) minmax(11rem, 1fr) }
  .toolbar { grid-column: span 2 }
  .frame { align-self: start }

  .caption-row { flex-direction: column }
  .caption { flex: none; padding: .5rem .65rem; font-size: .9rem }

  .days { flex-wrap: wrap }
  .days button { flex: auto }
  .today { display: flex; justify-content: center; align-items: baseline; gap: .4rem; width: 100% }
}
