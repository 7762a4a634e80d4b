ul { display: grid; gap: .75rem; margin: 0; padding: 0; list-style: none }
ul:empty { display: none }
li { display: grid; grid-template-columns: 2.25rem 1fr auto; gap: .6rem; align-items: center }
li :global(.volunteer) { width: 1.4rem; justify-self: center }
li p { display: grid; margin: 0; line-height: 1.25 }

/* With no room for a sidebar, this goes above the picture, which an empty card would push down. */
@media (width < 72rem) { .has-none { display: none } }
