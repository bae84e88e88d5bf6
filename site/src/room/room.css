.room {
  position: relative;
  display: flex;
  flex-direction: column;
  align-items: center;
  gap: .75rem;
}

hgroup {
  position: relative;
  margin-block: auto;
  padding-inline: 1rem;
  text-align: center;
}

h2 { font-size: clamp(1.4rem, 4.2vmin, 2.6rem) }

.caption {
  margin: .15rem 0 0;
  color: var(--mist);
  font: italic clamp(.95rem, 2.1vmin, 1.2rem) / 1.3 var(--font-heading);
  text-wrap: balance;
}

.line {
  position: relative;
  z-index: 1;
  display: flex;
  justify-content: center;
  width: min(100%, 54rem);
  margin: 0;
  padding: 0 .25rem;
  list-style: none;
}

.lamp, .window { position: absolute }
.lamp { bottom: -15rem; left: max(-9rem, 50% - 52rem); width: 30rem }
.window { top: .5rem; right: max(1.5rem, 50% - 48rem); width: clamp(8rem, 13vw, 16rem) }

@media (max-width: 1100px) {
  .lamp, .window { display: none }
}

/* On a phone, four or five worries stand in two rows. */
@media (max-width: 640px) {
  .line { flex-wrap: wrap; row-gap: .6rem; margin-bottom: .6rem; --place-width: 33.3% }
  .of-2, .of-4 { --place-width: 44% }
  .of-4, .of-5 { --figure-height: 3.5rem; margin-bottom: 0 }
  .of-4 { --figure-height: clamp(2.5rem, 50dvh - 22.5rem, 3.5rem) }
}

@media (max-width: 640px) and (max-height: 799px), (max-height: 500px) {
  .room { gap: .25rem }
  .lamp, .window { display: none }
  hgroup .eyebrow { font-size: .7rem; line-height: 1.2 }
  h2 { font-size: 1.15rem; line-height: 1.2 }
  .caption { margin: 0; font-size: .8rem; line-height: 1.15 }

  /* The monsters get whatever height is left. */
  .line { flex-wrap: wrap; row-gap: .4rem; margin-bottom: .9rem; --place-width: 33.3% }
  .line { --spare: calc(100dvh - 35.5rem); --figure-height: clamp(3rem, var(--spare) + 2rem, 85cqw) }
  .of-2, .of-4 { --place-width: 44% }
  .of-4, .of-5 { --figure-height: clamp(1.75rem, var(--spare) / 2, 5rem); margin-bottom: .3rem }
}

@media (max-height: 500px) and (orientation: landscape) {
  .line { --spare: calc(100dvh - 17.5rem); margin-bottom: .6rem }
}
