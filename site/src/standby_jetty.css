.standbys { display: grid; gap: .75rem }
h2 { margin: 0; font-size: 1.15rem; font-weight: 750; scroll-margin-top: 5rem }
p { margin: 0 }
.row:empty { display: none }

/* There's no gap between columns, so that each standby's planks join the next one's. */
ol { display: grid; grid-template-columns: repeat(auto-fill, minmax(6.75rem, 1fr)); gap: 1rem 0; margin: 0; padding: 0; list-style: none }
li { position: relative; display: flex; flex-direction: column; align-items: center; gap: .15rem; line-height: 1.2 }
li > :is(b, small) { padding-inline: .25rem; color: inherit; text-align: center }
li > :global(.volunteer) { width: 2.5rem; margin-bottom: -.2rem }
.turn { position: absolute; top: 0; left: .6rem; min-width: 1.5rem; padding: .2rem; border-radius: 1rem; background: var(--card); font-size: .8rem; font-weight: 700; text-align: center }
.mine .turn { background: #ffd23f; color: #17324d }

.planks {
  width: 100%;
  height: 1.5rem;
  background:
    repeating-linear-gradient(90deg, #c08a52 0 calc(20% - 2px), #8a5a2b 0 20%) top / 100% .7rem no-repeat,
    linear-gradient(#6f4520, #6f4520) 8% 0 / .5rem 100% no-repeat,
    linear-gradient(#6f4520, #6f4520) 92% 0 / .5rem 100% no-repeat;
}
