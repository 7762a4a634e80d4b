.harbor { width: 100%; max-width: 66rem; margin-inline: auto; padding: 1.25rem }

.sky {
  position: relative;
  isolation: isolate;
  display: grid;
  gap: .75rem;
  padding: 1.75rem var(--shore-margin) 2.25rem;
  overflow: hidden;
  border-radius: 1.25rem 1.25rem 0 0;
  background: linear-gradient(var(--sky-top), var(--sky-bottom));
}
.sky :global(.headland) { position: absolute; z-index: -1; right: 0; bottom: 0; width: min(24rem, 42%) }
.sky hgroup p { margin: 0; color: inherit; font-weight: 600 }
.sky h1 { margin: 0; font-size: clamp(1.6rem, 4vw, 2.4rem); font-weight: 800; overflow-wrap: anywhere }
.headline { max-width: 30rem; margin: 0; font-size: 1.15rem }

.tally { display: flex; flex-wrap: wrap; gap: .5rem; margin: 0; padding: 0; list-style: none }
.tally li { padding: .25rem .75rem; border-radius: 1rem; background: var(--card) }

.water { border-radius: 0 0 1.25rem 1.25rem; background: var(--sand) }
.no-boats { max-width: 30rem; margin: 2rem auto; color: var(--foreground) }

@media (max-width: 40rem) {
  .harbor { padding: 0 }
  .sky, .water { border-radius: 0 }
  .sky { padding-bottom: 4.5rem }
}
