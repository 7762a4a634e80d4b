.harbor { display: grid; gap: 1rem; align-content: start; width: 100%; max-width: 80rem; margin-inline: auto; padding: 1.25rem }
.picture { min-width: 0; overflow: clip; border-radius: 1.25rem }
aside { --gap: 1rem }
.notice { white-space: pre-line }

@media (min-width: 72rem) {
  .harbor { grid-template-columns: 1fr 19rem; grid-template-rows: auto 1fr; align-items: start }
  .picture { grid-area: 1 / 1 / span 2 }

  /* The warning has a row of its own, above both columns. */
  .has-sample { grid-template-rows: auto auto 1fr }
  .has-sample .picture { grid-row-start: 2 }
}

.sky hgroup p { margin: 0; color: inherit; font-weight: 600 }
.headline { max-width: 30rem; margin: 0; font-size: 1.15rem }

.tally { display: flex; flex-wrap: wrap; gap: .5rem; margin: 0; padding: 0; list-style: none }
.tally li { padding: .25rem .75rem; border-radius: 1rem; background: var(--card) }

.no-boats { max-width: 30rem; margin: 2rem auto; color: var(--foreground) }

@media (max-width: 40rem) {
  .harbor { padding: .5rem }
  .sky { padding-bottom: 4.5rem }
}
