.page {
  display: grid;
  grid-template: auto 1fr / minmax(0, 1fr);
  min-height: 100dvh;
  overflow-x: clip;
  color: var(--paper);
  background:
    repeating-linear-gradient(90deg, #ffffff05 0 34px, transparent 34px 68px),
    radial-gradient(ellipse 75% 60% at 50% 45%, #37316e, #17142f);
}

header {
  z-index: 3;
  display: flex;
  align-items: center;
  justify-content: space-between;
  padding: .6rem clamp(.75rem, 2vw, 1.5rem);
}

h1 { font-size: clamp(1.05rem, 3vw, 1.4rem) }
h1 em { color: var(--mist) }

main {
  display: grid;
  grid-template: 1fr auto / minmax(0, 1fr);
}

/* A small phone, either way up. Other style sheets have the same query, and together they bring the
   whole game into sight. */
@media (max-width: 640px) and (max-height: 799px), (max-height: 500px) {
  header { padding-block: 0 }
}

/* On its side, a phone has the quilt beside the room. */
@media (max-height: 500px) and (orientation: landscape) {
  main:has(:global(.bed)) { grid-template: 1fr / minmax(0, 1fr) min(22.5rem, 50%) }
}
