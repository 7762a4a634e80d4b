h2 { margin: 0 0 .75rem; font-size: 1.15rem; font-weight: 750 }
h3 { margin: 0; font-size: 1.2rem; font-weight: 800 }

.flotilla { display: grid; grid-template-columns: 12.5rem 1fr; gap: 1rem; padding-block: .5rem 1.25rem }
.flotilla + .flotilla { padding-top: 1.25rem; border-top: 2px dotted #ffffff40 }
.flotilla :global(.motorboat) { max-width: 12.5rem }
.flotilla header { grid-column: 1 / -1; display: flex; flex-wrap: wrap; align-items: center; gap: .5rem }
.flotilla h3 { width: 13rem }
.dinghies.flock { grid-template-columns: repeat(6, 1fr) }
.calm { padding-block: 2rem; text-align: center }

#jetty { scroll-margin-top: 5rem }
.moorings { display: grid; grid-template-columns: repeat(auto-fill, minmax(min(19rem, 100%), 1fr)); gap: 1rem; align-items: start }
.mooring { display: grid; gap: .6rem; padding: 1rem; border-radius: 1rem; background: var(--card); box-shadow: 0 2px 8px #0b3a5a26 }
.mooring header { display: grid; grid-template-columns: 7.5rem 1fr; gap: 1rem; align-items: center }
.mooring hgroup p, .full-crew { margin: 0; color: var(--muted-foreground) }

.beach > p { margin: 0 0 1rem }

.dinghies { display: grid; grid-template-columns: repeat(auto-fill, minmax(5.25rem, 1fr)); gap: 1rem .5rem; margin: 0; padding: 0; list-style: none }
.dinghies li { position: relative; display: flex; flex-direction: column; align-items: center; text-align: center; line-height: 1.2 }
.dinghies :global(.sailboat) { width: 4rem; margin-bottom: .3rem }
.dinghies small { color: inherit; font-size: .75rem }
.dinghies button { position: absolute; inset: -.35rem -.15rem; width: auto; border-radius: .75rem; cursor: pointer }
.dinghies button:hover { background: #ffffff38 }
.mine small { margin-top: .1rem; padding: .05rem .5rem; border-radius: 1rem; background: #ffd23f; color: #17324d; font-weight: 700 }

.position { position: absolute; top: 0; left: .1rem; min-width: 1.5rem; padding: .2rem; border-radius: 1rem; background: var(--card); font-size: .8rem; font-weight: 700 }
.next .position { background: #ff7a1a; color: #231000 }
.beach :global(.sailboat) { rotate: 5deg; filter: drop-shadow(0 3px 0 #00000026) }

/* A phone's battery is spared the bobbing. */
@media (prefers-reduced-motion: no-preference) and (min-width: 40rem) {
  .sea :global(:is(.motorboat, .sailboat)) { animation: bob 3.2s ease-in-out infinite alternate }
  .flock li:nth-child(2n) :global(svg) { animation-delay: -1.3s }
  .flock li:nth-child(3n) :global(svg) { animation-delay: -2.4s }
}
@keyframes bob { from { transform: translateY(-2px) rotate(-2deg) } to { transform: translateY(2px) rotate(2deg) } }

@media (max-width: 48rem) {
  .flotilla { grid-template-columns: 2fr 3fr; gap: 1rem .75rem; align-items: end }
  .flotilla header { grid-area: 1 / 2; display: grid }
  .flotilla h3 { width: auto }
  .dinghies.flock { grid-column: 1 / -1; grid-template-columns: repeat(3, 1fr) }
}

/* Beside the boat, a seat's two buttons would leave no room for the name. */
@media (max-width: 30rem) {
  .flotilla.has-swaps header { grid-column: 1 / -1 }
}
