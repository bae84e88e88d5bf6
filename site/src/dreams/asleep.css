.asleep {
  display: flex;
  flex-direction: column;
  align-items: center;
  justify-content: center;
  gap: .9rem;
  padding: 0 .75rem 1.5rem;
  text-align: center;
  animation: drift-off 1.2s ease-out;
}

h2 { font-size: 2rem }
h2:focus-visible { outline: none }

.frame {
  width: min(100%, max(32rem, 200vh - 46rem), 72rem);
  border-radius: 3.5% / 7%;
  box-shadow: 0 0 80px #a596ff48;
}

.score { margin: 0; color: var(--gold); font-size: .9rem }
.onward { display: flex; flex-wrap: wrap; justify-content: center; gap: .6rem }

@keyframes drift-off {
  from { opacity: 0; filter: blur(14px) }
}
