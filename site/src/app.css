.page {
  display: grid;
  grid-template: auto 1fr / minmax(0, 1fr);
  min-height: 100dvh;
  overflow-x: clip;
  color: var(--paper);
  background:
    repeating-linear-gradient(90deg, #ffffff05 0 34px, transparent 34px 68px),
    radial-gradient(ellipse 75% 60% at 50% 45%, #37316e, #17142f);
}

header {
  z-index: 3;
  display: flex;
  align-items: center;
  justify-content: space-between;
  padding: .6rem clamp(.75rem, 2vw, 1.5rem);
}

h1 { font-size: clamp(1.05rem, 3vw, 1.4rem) }
h1 em { color: var(--mist) }

main {
  display: grid;
  grid-template: 1fr auto / minmax(0, 1fr);
}
