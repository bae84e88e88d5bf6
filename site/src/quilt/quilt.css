/* The height is the same at every stage, so the room doesn't jump when a night ends. */
.middle {
  display: flex;
  flex-direction: column;
  align-items: center;
  justify-content: center;
  gap: .55rem;
  width: 100%;
  min-height: 11.5rem;
}

h3 { font-size: 2rem }

.narration {
  margin: 0;
  color: #dcdcf8;
  font: italic 1.05rem / 1.25 var(--font-heading);
  text-align: center;
}

.actions {
  display: flex;
  flex-wrap: wrap;
  justify-content: center;
}

@media (max-width: 640px) {
  .middle { min-height: 14.2rem; gap: .3rem }
  .narration { display: grid; align-items: center; min-height: 2.5em; font-size: .95rem }
}
