form { display: flex; flex-flow: row wrap; align-items: center; gap: .5rem; max-width: none }
input { flex: 1 1 16rem; width: auto; min-height: 2.4rem }
form p[role=alert] { flex-basis: 100%; color: var(--rose); overflow-wrap: anywhere }
form p.thinking { color: var(--mist) }
