.rule { display: grid; grid-template-columns: auto 1fr; align-items: center; gap: 1rem }
.keys { max-width: 20rem }
