@import "stet/look";

/* The orange of a safety boat. The build works out the page's colors from it. */
@palette { color: #ea580c; gray: cool }

/* The scene is a spring morning, or dusk in dark mode. */
:root {
  --radius: .7rem;
  --font-heading: ui-rounded, "Nunito", var(--font-sans);
  --sky-top: light-dark(#bfe6ff, #101f3a);
  --sky-bottom: light-dark(#f0faff, #29446b);
  --sea: light-dark(#0f72b0, #0b3a60);
  --shallows: light-dark(#9adfe6, #14566b);
  --sand: light-dark(#fbe9bf, #4a3f2a);
  --shore-margin: clamp(1rem, 3vw, 1.75rem);
}

.sky {
  position: relative;
  isolation: isolate;
  display: grid;
  gap: .75rem;
  padding: 1.75rem var(--shore-margin) 2.25rem;
  background: linear-gradient(var(--sky-top), var(--sky-bottom));
}
.sky .headland { position: absolute; z-index: -1; right: 0; bottom: 0; width: min(24rem, 42%) }
.sky h1 { margin: 0; font-size: clamp(1.6rem, 4vw, 2.4rem); font-weight: 800 }

/* Each stretch of the shore laps over the one above it, in a row of waves. */
.sea, .jetty, .beach { position: relative; padding: 1rem var(--shore-margin) 2rem; background: var(--stretch) }
:is(.sea, .jetty, .beach)::before {
  content: "";
  position: absolute;
  inset: -11px 0 auto;
  height: 12px;
  background: var(--stretch);
  mask: url("data:image/svg+xml,%3Csvg xmlns='http://www.w3.org/2000/svg' viewBox='0 0 64 12'%3E%3Cpath d='M0 6q16-11 32 0t32 0v6H0z'/%3E%3C/svg%3E") 0 0 / 64px 12px;
}
.sea { --stretch: var(--sea); color: #fff }
.jetty { --stretch: var(--shallows) }
.beach { --stretch: var(--sand) }

.sign-in { width: 100%; max-width: 24rem; margin-inline: auto }
.signed-out { visibility: hidden }
.sign-in-again { width: 26rem; border: 0; background: none; box-shadow: none }
.sign-in-again[open] { display: grid; gap: 1rem }
.sign-in-again > .row { order: -1 }
.sign-in-again::backdrop { background: var(--background) }
fieldset[name=code] { display: contents }

/* For text that people type, which may be one long word. */
.typed, dialog :is(h2, p) { overflow-wrap: anywhere }
.people .typed, [role=option] { white-space: normal }

.me { display: flex; align-items: center; gap: .5rem; color: inherit; text-decoration: none }
.me .wide-only { max-width: 10rem; overflow: hidden; text-overflow: ellipsis; white-space: nowrap }
.shell nav .badge { padding-inline: .4rem; border-radius: 1rem; background: var(--primary); color: var(--primary-foreground) }
