.verse {
  margin: 0;
  padding: 0;
  color: #dcd7f7;
  font: clamp(1rem, 2.3vmin, 1.3rem) / 1.45 var(--font-heading);
  list-style: none;
}

li { margin: 0; text-wrap: balance }
b { color: var(--mint) }
