.tally {
  display: flex;
  flex-wrap: wrap;
  align-items: center;
  justify-content: center;
  gap: .3rem;
  min-height: 1.5rem;
  font-size: .85rem;
}

.said {
  padding: .05rem .45rem;
  border-radius: 1rem;
  background: #1b2450a0;
  color: var(--mist);
  font-size: .8rem;
}

.unsaid { display: flex; color: var(--gold); font-size: 1rem }
.count { margin-left: .3rem }

@media (max-width: 640px) and (max-height: 799px), (max-height: 500px) {
  .tally { gap: .15rem; min-height: 1.25rem; font-size: .8rem }
  .said { padding: 0 .2rem; font-size: .7rem }
}
