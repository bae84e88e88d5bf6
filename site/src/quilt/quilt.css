/* The height is the same at every stage, so the room doesn't jump when a night ends. */
.middle {
  display: flex;
  flex-direction: column;
  align-items: center;
  justify-content: center;
  gap: .55rem;
  width: 100%;
  min-height: 11.5rem;
}

h3 { font-size: 2rem }

.narration {
  margin: 0;
  color: #dcdcf8;
  font: italic 1.05rem / 1.25 var(--font-heading);
  text-align: center;
}

.actions {
  display: flex;
  flex-wrap: wrap;
  justify-content: center;
}

/* Where there's room, the cat sleeps on a corner of the bed. */
.asleep { width: 1.5rem; margin-top: -.5rem }

@media (min-width: 900px) and (min-height: 501px) {
  .actions .cat { position: absolute; z-index: 1; top: -2.4rem; right: 6%; flex-direction: column; gap: 0 }
  .actions .cat:hover { background: none; color: var(--gold) }
  .actions .cat[aria-disabled=true] { color: transparent; opacity: 1 }
  .asleep { width: 7.5rem; margin-top: -2.7rem; pointer-events: none; transform-origin: bottom; animation: breathe 5s ease-in-out infinite }
}

@keyframes breathe {
  50% { transform: scaleY(1.05) }
}

@media (max-width: 640px) {
  .middle { min-height: 13rem; gap: .3rem }
  .narration { display: grid; align-items: center; min-height: 2.5em; font-size: .95rem }
}

@media (max-width: 640px) and (max-height: 799px), (max-height: 500px) {
  .middle { min-height: 11.2rem; gap: .15rem }
  h3 { font-size: 1.6rem }
  .narration { display: grid; align-items: center; min-height: 2.3em; font-size: .875rem; line-height: 1.15 }
  .actions button { min-height: 2rem; padding: 0 .5rem }
}
