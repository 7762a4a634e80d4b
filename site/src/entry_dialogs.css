.pair { display: grid; grid-template-columns: 1fr 1fr; gap: 1rem }
.withdraw { margin-inline-end: auto }

/* Each radio button is invisible, and covers the boat that stands for it. */
.sails { display: grid; grid-template-columns: repeat(7, 1fr); gap: .25rem }
.sails label { position: relative; display: block; padding: .3rem; border: 2px solid transparent; border-radius: .6rem; background: var(--shallows) }
.sails input { position: absolute; z-index: 1; inset: 0; width: 100%; height: 100%; margin: 0; opacity: 0; cursor: pointer }
.sails label:has(:checked) { border-color: var(--primary); background: var(--sea); box-shadow: 0 0 0 1px var(--primary) }
.sails label:has(:focus-visible) { outline: 2px solid var(--ring); outline-offset: 2px }
