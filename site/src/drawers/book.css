.book {
  display: grid;
  grid-template-columns: repeat(auto-fill, minmax(14rem, 1fr));
  align-content: start;
  gap: .4rem;
  min-height: 80dvh;
  margin: 0;
  padding: 0;
}

li {
  display: grid;
  grid-template-columns: auto 1fr;
  align-items: center;
  gap: .8rem;
  margin: 0;
  padding: .55rem .7rem;
  border-radius: 12px;
  background: #ffffff0d;
}

div { display: flex; flex-wrap: wrap; gap: .1rem .7rem; font: .82rem var(--font-heading); letter-spacing: .04em }
span { color: var(--mist) }
mark { padding: 0 .25rem; border-radius: 4px; background: var(--mint); color: var(--ink) }
