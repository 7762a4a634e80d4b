.seat p, .seat h4 { margin: 0 }

.filled { display: flex; align-items: center; gap: .5rem; min-width: 0; padding: .3rem .9rem .3rem .4rem; border-radius: 2rem; background: var(--muted); color: var(--foreground) }
.filled > :global(button) { flex: none; border-radius: 2rem }
.filled > :global(button:not(.icon)) { border: 1px solid var(--muted-foreground) }
.filled > :global(button.icon) { margin-inline: -.25rem -.5rem }
.filled p { display: grid; flex: 1; line-height: 1.15 }

.vacant { display: grid; gap: .4rem; padding: .75rem; border: 2px dashed var(--border); border-radius: .9rem }
.decisive { border-color: #ff7a1a; background: light-dark(#fff6ec, #3a2413) }
.vacant .row { --gap: .5rem; margin-top: .2rem }
.vacant .row:empty { display: none }
.vacant h4 { font-size: 1rem; font-weight: 700 }

.launches { display: grid; grid-template-columns: 1fr 1fr; gap: .4rem .5rem; margin: 0; padding: 0; list-style: none }
.launches li { display: grid; grid-template-columns: 1.6rem 1fr; gap: .4rem; align-items: center }
.launches span { display: grid; line-height: 1.15 }
.launches .mine small { color: var(--primary-text); font-weight: 700 }
