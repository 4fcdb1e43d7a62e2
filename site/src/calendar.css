header { display: flex; justify-content: space-between; align-items: baseline }
h2 { margin: 0 0 0.4rem; font-size: 1.05rem }
p { margin: 0; color: var(--mist); font-size: 0.82rem }
.days { display: grid; grid-template-columns: repeat(7, 1fr); gap: 3px }

button {
  display: grid;
  justify-items: center;
  gap: 0;
  padding: 0.4rem 0;
  border: 1px solid transparent;
  border-radius: 0.4rem;
  background: var(--panel);
  font-size: 0.78rem;
}

button:hover { background: var(--edge) }
button[aria-pressed="true"] { border-color: var(--lamp) }
.stars { color: #6b8394; font-size: 0.65rem }
.earned { color: var(--lamp) }

/* Large-font phone, which matches no window at the usual size (see style.css): the days take two rows. */
@media (360px <= width < 22.5em) {
  .days { grid-template-columns: repeat(4, 1fr) }
}
