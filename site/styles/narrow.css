/* On a narrow screen there's one column, with the story above the map and the lists below it. */

@media (max-width: 60rem) {
  .chapter { grid-template-columns: minmax(0, 1fr); gap: .9rem }
  .board { position: static }
  .panels { display: contents }
  .story { order: -1 }
  .panels ul { grid-template-columns: repeat(auto-fill, minmax(17rem, 1fr)) }
}

/* A phone. */
@media (max-width: 40rem) {
  .masthead { gap: .4rem 0; padding-inline: .75rem }
  .masthead h1 { font-size: 1.25rem }
  .masthead .help span { display: none }
  .masthead [role=tablist] { order: 1; gap: .1rem; width: 100%; justify-content: space-between }
  .masthead [role=tab] { flex: 0 1 2.1rem; min-width: 0; height: auto; aspect-ratio: 1 }

  .chapter { padding-inline: .5rem }

  /* The story's words go below the map, so that a tapped square, its preview and its button fit on
     the first screen. Scrolling to them could bring the button under the second tap of a pair. */
  .story { display: contents }
  .story > * { padding-inline: .25rem }
  .story :is(hgroup, .score) { order: -2 }
  .board, .ending, .standings { order: -1 }
  .story .score { margin: -.6rem 0 -.2rem }
  .story .cups { margin-top: 0 }
  .story .hint { margin-top: -.6rem }
  .story h2 { margin-bottom: 0; font-size: 1.45rem }

  .toolbar { gap: 0 }
  .toolbar > .icon { flex: none; width: 2.1rem; min-width: 0 }

  .caption { padding-inline: .65rem; font-size: .9rem }
  .today { margin-right: auto; padding-left: .25rem; text-align: start }
}
