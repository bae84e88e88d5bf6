.gallery {
  --dream-motion: paused;
  display: grid;
  grid-template-columns: repeat(auto-fill, minmax(min(100%, 18rem), 1fr));
  gap: 1rem;
}

.pages { display: flex; justify-content: space-between }
#dream-count { outline: none; scroll-margin-top: 6rem }

figure { margin: 0 }

figcaption {
  margin-top: .35rem;
  color: var(--mist);
  font: italic .9rem var(--font-heading);
  text-align: center;
}

.none-yet { display: grid; justify-items: center; gap: 1.2rem; padding: 2rem 0; text-align: center }

p.unread { padding: .7rem 1rem; border-radius: var(--radius); background: #ffb9c21f; color: var(--rose) }
