.drawer {
  width: min(52rem, 100vw - 1rem);
  max-width: none;
  padding: clamp(1rem, 3vw, 1.75rem);
  border: 1px solid #ffffff20;
  border-radius: 20px;
  background: #231f4b;
  color: var(--paper);
}

.drawer::backdrop { background: #0b0a1cb8 }

header {
  display: flex;
  align-items: center;
  justify-content: space-between;
}

h2 { font-size: 1.7rem }

.contents {
  display: grid;
  grid-template-columns: minmax(0, 1fr);
  gap: .9rem;
  margin-top: .5rem;
}

.contents :global(p) { margin: 0; color: var(--mist) }
.contents :global(h3) { margin-top: .4rem; color: var(--gold); font-size: 1.2rem }
