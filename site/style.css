@import "stet/look";

@palette { color: #7b6fd6 }

:root {
  --font-heading: "Iowan Old Style", "Palatino Linotype", Palatino, Georgia, "Liberation Serif", serif;
  --radius: 12px;
  --ink: #241f45;
  --paper: #f6eedc;
  --mist: #c3bde8;
  --gold: #ffd98a;
  --mint: #b4f0cd;
  --rose: #ffb9c2;
}

body {
  margin: 0;
  background: #14122e;
  color: var(--paper);
}

h1, h2, h3 {
  margin: 0;
  font-family: var(--font-heading);
  font-weight: 500;
  letter-spacing: 0;
}

button { touch-action: manipulation }

:focus-visible {
  outline: 2px solid white;
  outline-offset: 2px;
}

.eyebrow {
  margin: 0;
  color: var(--gold);
  font-size: .75rem;
  letter-spacing: .16em;
  text-transform: uppercase;
}

@media (prefers-reduced-motion: reduce) {
  *, ::before, ::after {
    animation: none !important;
    transition: none !important;
  }
}
