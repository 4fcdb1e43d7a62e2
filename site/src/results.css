header { display: flex; justify-content: space-between; align-items: baseline; gap: 1rem }
h2 { margin: 0; color: var(--lamp) }
.sums { display: flex; gap: 1.5rem; margin: 0.4rem 0 0.75rem; color: var(--mist) }
.sums b { color: var(--cream); font-size: 1.3rem }
