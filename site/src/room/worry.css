.worry {
  container-type: inline-size;
  display: flex;
  flex: 0 1 var(--place-width, 14rem);
  flex-direction: column;
  justify-content: end;
  margin: 0;
}

.figure {
  position: relative;
  height: var(--figure-height, clamp(4.5rem, 40vh - 11.5rem, 85cqw));
}

.word {
  position: relative;
  display: flex;
  justify-content: center;
  gap: 1.2cqw;
  height: min(23cqw, 2.9rem);
  margin-top: -.3rem;
}

.tile {
  position: relative;
  display: grid;
  place-items: center;
  width: 17.5cqw;
  height: 100%;
  min-height: 0;
  padding: 0;
  border-radius: 3cqw;
  background: var(--paper);
  box-shadow: 0 3px 0 #0005;
  color: var(--ink);
  font: 700 13cqw / 1 var(--font-heading);
  rotate: -2deg;
}

.tile:nth-child(even) { rotate: 2.5deg }
