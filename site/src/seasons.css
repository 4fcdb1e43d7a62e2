.seasons { display: grid; gap: 0.4rem }
header { display: flex; justify-content: space-between; align-items: baseline }
h2 { margin: 0; font-size: 1.05rem }
p { margin: 0; color: var(--mist); font-size: 0.82rem }
form { display: grid; grid-template-columns: 5.5rem 1fr; gap: 0.4rem; margin: 0 }
form > * { width: 100%; min-width: 0; margin: 0 }
form p { grid-column: 1 / -1; color: var(--lamp) }
.resume { padding-inline: 0.5rem; border-color: var(--lamp); white-space: normal }
