.bubble {
  position: relative;
  display: grid;
  grid-template-columns: repeat(3, auto);
  place-content: center space-evenly;
  gap: .15rem .2rem;
  width: 94%;
  height: 5rem;
  margin: 0 auto 1.1rem;
  padding: .2rem .4rem;
  border: 0;
  border-radius: 1.6rem;
  background: #464083;
  color: #dcd7f7;
  font: clamp(.72rem, 6.4cqw, .95rem) / 1.15 var(--font-heading);
  text-align: center;
}

/* Two dots trail from the bubble to the head that's thinking it. */
.bubble::before, .bubble::after {
  content: "";
  position: absolute;
  aspect-ratio: 1;
  border-radius: 50%;
  background: inherit;
}

.bubble::before { top: calc(100% + 2px); left: 40%; width: .65rem }
.bubble::after { top: calc(100% + .85rem); left: 46%; width: .38rem }
button.bubble:hover { background: #544d98 }

.pinned { display: flex; flex-wrap: wrap; justify-content: center; gap: 0 .55em; font-size: max(1em, 11.5px) }
.pin { display: flex; flex-basis: 100%; align-items: center; justify-content: center; gap: .2em; font-size: 1.15em }
button.bubble:has(.pinned) { grid-template-columns: auto; box-shadow: inset 0 0 0 1px var(--gold) }

/* A broken pin still shows when its worry has gone, and the bubble with it. */
s { visibility: visible; color: var(--rose); font: 1em var(--font-heading); letter-spacing: .06em }
p.bubble s { font-size: clamp(.72rem, 6.4cqw, .95rem) }

small { grid-column: 1 / -1; color: var(--mist); font-size: .95em; font-style: italic }

p.bubble { grid-template-columns: auto }
.bubble.granted { background: var(--mint); color: var(--ink); font-size: 12cqw; font-weight: 700 }
.bubble.knotted { background: #5f3358; color: var(--rose); font-size: .95rem; font-style: italic }

.goal { letter-spacing: .06em }
.bubble .goal:only-of-type { grid-column: 1 / -1 }
.goal b { color: var(--gold) }
.bubble b { text-decoration: underline 1px; text-underline-offset: .15em }

.goals {
  display: grid;
  grid-template-columns: repeat(auto-fill, minmax(5.2rem, 1fr));
  gap: .4rem;
  font: 1.05rem var(--font-heading);
}

.goals button {
  min-height: 2.2rem;
  padding: 0;
  border: 0;
  background: #ffffff10;
  box-shadow: none;
  color: inherit;
  font: inherit;
}

.goals button:hover { background: #544d98 }
.goals button[aria-pressed=true] { background: #464083; box-shadow: inset 0 0 0 2px var(--gold) }

@container (max-width: 10.5rem) {
  .bubble { grid-template-columns: auto auto; row-gap: 1px; height: 4.1rem; border-radius: 1.1rem }
  s + i { display: none }
}

@media (max-width: 640px), (max-height: 660px) {
  .bubble { height: 4.1rem; margin-bottom: .6rem }
}

@media (max-width: 640px) and (max-height: 799px), (max-height: 500px) {
  .bubble {
    display: flex;
    flex-wrap: wrap;
    align-items: center;
    justify-content: center;
    gap: 0 .7em;
    height: 3rem;
    margin-bottom: .4rem;
    padding: 0 .2rem;
    border-radius: .9rem;
    font-size: .72rem;
  }

  .bubble::before { top: calc(100% + 1px); width: .35rem }
  .bubble::after { content: none }
  .bubble > .goal:nth-of-type(n + 4) { display: none }
  small, .pinned, p.bubble s { flex-basis: 100% }
  p.bubble s, .bubble.knotted { font-size: .72rem }
  .bubble.granted { font-size: 1.1rem }
}
