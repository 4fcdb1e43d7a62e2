header { display: flex; justify-content: space-between; align-items: baseline; gap: 1rem }
.census h2 { margin: 0 0 0.3rem; font-size: 1.05rem }
.list-title { margin-bottom: 0.75rem }

.tally {
  display: grid;
  grid-template-columns: 5.8rem 1fr;
  gap: 0.75rem;
  padding: 0.3rem 0;
  border-top: 1px solid var(--edge);
}

.tally p { display: flex; justify-content: space-between; margin: 0; color: var(--mist); font-size: 0.85rem }
.tally b { color: var(--cream) }
.marks { display: flex; flex-wrap: wrap; gap: 3px; align-content: center }

.marks i {
  height: 7px;
  clip-path: polygon(0 5%, 24% 40%, 50% 5%, 78% 5%, 100% 50%, 78% 95%, 50% 95%, 24% 60%, 0 95%);
}
