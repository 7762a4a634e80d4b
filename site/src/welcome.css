.welcome { display: grid; gap: 1.5rem; place-content: center stretch; align-items: center; max-width: 68rem; min-height: 100dvh; margin-inline: auto; padding: 1rem }
.picture { overflow: clip; border-radius: 1.25rem }
.sky { padding-bottom: clamp(4rem, 12vw, 8rem) }
.sky p { max-width: 26rem; margin: 0; font-size: 1.15rem }
.sea { display: grid; grid-template-columns: 3.4fr repeat(5, 1fr); gap: 2%; align-items: end; padding-block: 7% 9% }
.sea :global(.sailboat:nth-child(odd)) { translate: 0 -18% }

@media (min-width: 56rem) { .welcome { grid-template-columns: 1fr 23rem; gap: 2.5rem } }
