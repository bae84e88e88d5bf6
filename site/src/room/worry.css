.worry {
  container-type: inline-size;
  display: flex;
  flex: 0 1 var(--place-width, 14rem);
  flex-direction: column;
  justify-content: end;
  margin: 0;
}

.figure {
  position: relative;
  height: var(--figure-height, clamp(4.5rem, 40vh - 12.5rem, 85cqw));
}

.word {
  position: relative;
  display: flex;
  justify-content: center;
  gap: 1.2cqw;
  height: min(23cqw, 2.9rem);
  margin-top: -.3rem;
}

.tile {
  position: relative;
  display: grid;
  place-items: center;
  width: 17.5cqw;
  height: 100%;
  min-height: 0;
  padding: 0;
  border: 0;
  border-radius: 3cqw;
  background: var(--paper);
  box-shadow: 0 3px 0 #0005;
  color: var(--ink);
  font: 700 13cqw / 1 var(--font-heading);
  rotate: -2deg;
  transition: translate .15s;
}

.tile:nth-child(even) { rotate: 2.5deg }
.tile:hover { translate: 0 -3px }
.tile.chosen { background: var(--gold); translate: 0 -5px }
.tile.changing { background: var(--mint); animation: flip .3s }
.gentle .tile { box-shadow: 0 3px 0 #0005, 0 0 20px #b4f0cdb0 }

/* A letter that's about to change wears its old self as a badge. */
.tile.changing::before {
  content: attr(data-was);
  position: absolute;
  top: -1.1em;
  width: 1.5em;
  border-radius: 50%;
  background: var(--gold);
  font-size: max(.6rem, .45em);
  line-height: 1.5;
}

.gone .thoughts { visibility: hidden }
.creature { height: 100% }
.gone .creature { opacity: 0; scale: .4; transition: .5s }

/* What a worry became hops about, and then drifts up to wait for the dream. */
.wanderer {
  position: absolute;
  inset: 0;
  width: 100%;
  height: 100%;
  transform: translateY(var(--rise, -4.2rem)) scale(.62);
  filter: drop-shadow(0 0 18px #fff2c480);
  animation: wander 2.4s ease-in-out, hover 5s 2.4s ease-in-out infinite;
}

/* It keeps clear of a pin that's crossed out. */
.worry:has(:global(s)) .wanderer { --rise: -1.2rem }

.farewell {
  display: grid;
  align-content: center;
  height: min(23cqw, 2.9rem);
  margin: -.3rem 0 0;
  color: var(--mint);
  font: max(.85rem, 9cqw) / 1.05 var(--font-heading);
  text-align: center;
}

.farewell b { letter-spacing: .12em }
.farewell small { color: var(--mist); font-size: max(.7rem, .62em) }

@keyframes flip {
  from { transform: rotateX(90deg) }
}

@keyframes wander {
  0% { transform: scale(0) }
  18% { transform: scale(1.05) }
  30% { transform: translate(-5%, -12%) rotate(-8deg) }
  40% { transform: translate(-9%, 0) }
  52% { transform: translate(2%, -14%) rotate(8deg) }
  62% { transform: translate(10%, -4%) scale(.95) }
}

@keyframes hover {
  50% { translate: 0 -.5rem }
}

@media (max-width: 640px) and (max-height: 799px), (max-height: 500px) {
  .word, .farewell { height: min(23cqw, 1.75rem) }
  .tile { font-size: min(13cqw, 1.25rem) }
  .farewell { font-size: .85rem }
  .wanderer { --rise: -1.2rem; scale: 1.3 }
}
