/* On a narrow screen there's one column, with the story above the map and the lists below it. */

@media (max-width: 60rem) {
  .chapter { grid-template-columns: minmax(0, 1fr); gap: .9rem }
  .board { position: static }
  .panels { display: contents }
  .story { order: -1 }
  .panels ul { grid-template-columns: repeat(auto-fill, minmax(17rem, 1fr)) }
}

@media (max-width: 40rem) {
  .masthead { gap: .4rem 0; padding-inline: .75rem }
  .masthead h1 { font-size: 1.25rem }
  .masthead .help span { display: none }
  .masthead [role=tablist] { order: 1; width: 100%; justify-content: space-between }

  .chapter { padding-inline: .5rem }
  .story { padding-inline: .25rem }
  .story h2 { font-size: 1.45rem }

  .toolbar { gap: 0 }
  .toolbar > .icon { flex: none; width: 2.1rem; min-width: 0 }

  .under-map { flex-direction: column; align-items: stretch; gap: .5rem }
  .today { margin-right: auto; padding-left: .25rem; text-align: start }
}

/* A full set of tools loses its names where they wouldn't fit. */
@container board (max-width: 48rem) {
  .tools:has(.tool:nth-child(5)) .tool-name { display: none }
}

@container board (width < 36rem) {
  .tools { gap: .25rem }
  .tools:has(.tool:nth-child(3)) .tool { position: relative; width: 2.7rem; padding: 0 }
  .tools:has(.tool:nth-child(3)) .tool-name { display: none }
  .tools:has(.tool:nth-child(3)) .count { position: absolute; inset: -.45rem -.2rem auto auto }
  .tools .tool { padding: 0 .4rem }
}

@container board (max-width: 21rem) {
  .tools .tool-name { display: none }
  .tools:has(.tool:nth-child(5)) .tool { width: 2.2rem; min-width: 0 }
}
