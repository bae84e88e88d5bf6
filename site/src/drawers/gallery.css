.gallery { --dream-motion: paused; margin-bottom: -1rem }

.pair {
  display: grid;
  grid-template-columns: repeat(auto-fill, minmax(min(100%, 18rem), 1fr));
  gap: 1rem;
  padding-bottom: 1rem;
}

figure { margin: 0 }

figcaption {
  margin-top: .35rem;
  color: var(--mist);
  font: italic .9rem var(--font-heading);
  text-align: center;
}

.none-yet { display: grid; justify-items: center; gap: 1.2rem; padding: 2rem 0; text-align: center }
