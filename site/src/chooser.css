form { display: grid; grid-template-columns: 5.5rem 1fr; gap: 0.4rem; margin: 0 }
form > * { width: 100%; min-width: 0; margin: 0 }
p { grid-column: 1 / -1; color: var(--lamp); font-size: 0.82rem }
