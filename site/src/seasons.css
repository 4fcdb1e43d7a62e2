.seasons { display: grid; gap: 0.4rem }
header { display: flex; justify-content: space-between; align-items: baseline }
h2 { margin: 0; font-size: 1.05rem }
p { margin: 0; color: var(--mist); font-size: 0.82rem }
.resume { padding-inline: 0.5rem; border-color: var(--lamp); white-space: normal }
