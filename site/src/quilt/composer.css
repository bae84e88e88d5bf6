.composer {
  display: flex;
  flex-wrap: wrap;
  align-items: center;
  justify-content: center;
  gap: .4rem clamp(.6rem, 2vw, 1.4rem);
}

.sentence {
  margin: 0;
  font: clamp(1.1rem, 4.8vw, 1.75rem) var(--font-heading);
  white-space: nowrap;
}

.article { display: inline-block; width: 1.05em; text-align: center }

.blank {
  display: inline-block;
  width: 1.6em;
  margin-inline: .1em;
  border: 2px dashed #ffffff40;
  border-radius: .3em;
  color: #ffffff70;
  line-height: 1.55;
  text-align: center;
}

.blank.next { border-color: var(--gold); color: var(--gold) }
.blank.filled { border-color: transparent; background: var(--mint); color: var(--ink) }
.blank.filled:first-child { background: var(--gold) }

.alphabet {
  --across: 14;
  display: flex;
  flex-wrap: wrap;
  justify-content: center;
  gap: 5px;
  width: min(100%, 44rem);
}

.patch {
  width: calc(100% / var(--across) - 5px);
  height: 2.6rem;
  min-height: 0;
  padding: 0;
  border: 0;
  border-radius: 7px;
  background: #5a62ad;
  box-shadow: 0 2px 0 #0004;
  color: white;
  font: 700 1.2rem var(--font-heading);
  transition: opacity .15s, translate .15s;
}

.patch:not(:focus-visible) { outline: 1px dashed #ffffff45; outline-offset: -4px }
.patch:nth-child(3n) { background: #7d5c9e }
.patch:nth-child(4n + 1) { background: #467396 }
.patch:enabled:hover { translate: 0 -2px }
.patch:disabled, .patch[aria-disabled=true] { opacity: .3; box-shadow: none }
.patch[aria-pressed=true] { background: var(--mint); color: var(--ink) }
.patch.from { background: var(--gold) }

@media (max-width: 640px) {
  .alphabet { --across: 9 }
  .patch { height: 2.25rem }
}

@media (max-width: 640px) and (max-height: 799px), (max-height: 500px) {
  .composer { column-gap: .6rem }
  .composer button { min-height: 2.1rem; padding: 0 1rem }
  .sentence { font-size: 1.1rem }
  .alphabet { --across: 9; row-gap: 4px }
  .patch { height: 2rem }
}
