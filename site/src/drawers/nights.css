.fortnight {
  display: grid;
  grid-template-columns: repeat(auto-fill, minmax(min(100%, 18rem), 1fr));
  gap: .35rem;
}

.night {
  display: grid;
  grid-template-columns: auto 1fr auto;
  align-items: center;
  gap: .7rem;
  padding: .4rem .7rem;
  border: 1px solid transparent;
  border-radius: 12px;
  background: #ffffff0d;
  color: inherit;
  line-height: 1.25;
  text-decoration: none;
}

.night:hover { background: #ffffff1c }
.night[aria-current] { border-color: var(--gold) }

b { font: 1.05rem var(--font-heading) }
small { display: block; color: var(--mist); font-size: .7rem; letter-spacing: .05em; word-spacing: .3em }
small.note { font-size: .8rem; letter-spacing: 0; word-spacing: 0 }

.mark {
  display: grid;
  place-items: center;
  width: 2rem;
  height: 2rem;
  border-radius: 50%;
  background: #14122e;
  font-family: var(--font-heading);
}

.mark.light { background: var(--mist); color: var(--ink) }
.mark.deep { background: linear-gradient(135deg, #7dffc8, #f5b4ff); color: var(--ink) }
.keepsakes { display: flex }
