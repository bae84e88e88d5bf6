@import "stet/look";

@palette { color: #7b6fd6 }

:root {
  --font-heading: "Iowan Old Style", "Palatino Linotype", Palatino, Georgia, "Liberation Serif", serif;
  --radius: 12px;
  --ink: #241f45;
  --paper: #f6eedc;
  --mist: #c3bde8;
  --gold: #ffd98a;
  --mint: #b4f0cd;
  --rose: #ffb9c2;
}

/* On a computer the whole room grows and shrinks with the window, so that all of it is in sight. */
@media (min-width: 900px) and (min-height: 501px) {
  html { font-size: clamp(85%, min(2vh, 1.4vw), 150%) }
}

body {
  margin: 0;
  background: #14122e;
  color: var(--paper);
}

h1, h2, h3 {
  margin: 0;
  font-family: var(--font-heading);
  font-weight: 500;
  letter-spacing: 0;
}

button { touch-action: manipulation }
input { background-color: #14122e }

:focus-visible {
  outline: 2px solid white;
  outline-offset: 2px;
}

.eyebrow {
  margin: 0;
  color: var(--gold);
  font-size: .75rem;
  letter-spacing: .16em;
  text-transform: uppercase;
}

.glowing, .quiet {
  display: inline-flex;
  align-items: center;
  justify-content: center;
  gap: .4em;
  min-height: 2.4rem;
  border: 0;
  border-radius: 2rem;
  text-decoration: none;
}

.glowing {
  padding: .5rem clamp(.9rem, 3vw, 1.5rem);
  background: var(--gold);
  box-shadow: 0 0 24px #ffd98a55;
  color: var(--ink);
  font: 700 1.1rem var(--font-heading);
}

.quiet {
  padding: .3rem .7rem;
  background: none;
  box-shadow: none;
  color: #dcdcf8;
  font-size: .9rem;
}

.glowing:hover { background: #ffe7b3 }
.quiet:hover { background: #ffffff18 }
.glowing[aria-disabled=true] { background: #ffffff20; box-shadow: none; color: var(--paper) }
[aria-disabled=true] { opacity: .45; cursor: default }

@media (prefers-reduced-motion: reduce) {
  *, ::before, ::after {
    animation: none !important;
    transition: none !important;
  }
}
