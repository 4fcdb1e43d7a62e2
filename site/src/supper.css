.supper {
  padding: 0.9rem 1rem;
  border-radius: 3px;
  background: linear-gradient(170deg, #fbf3df, #efe0c0);
  color: var(--ink);
  box-shadow: 0 6px 18px #0006;
}

.day { margin: 0; color: #94422b; font-size: 0.72rem; font-weight: 700; letter-spacing: 0.08em }
.day:has(span) { display: flex; flex-wrap: wrap; justify-content: space-between; letter-spacing: 0; white-space: nowrap }
h2 { margin: 0.1rem 0 0.5rem; font-size: 1.25rem; line-height: 1.2 }
ul { margin: 0; padding: 0 }

li {
  display: grid;
  grid-template-columns: 3.8rem 1fr auto;
  gap: 0.6rem;
  align-items: center;
  padding: 0.35rem 0;
  border-top: 1px dashed #c9b48a;
  line-height: 1.2;
}

li :global(canvas) { width: 100%; height: 2.2rem; object-fit: contain; padding: 0.15rem 0.25rem; border-radius: 0.4rem; background: #1c6874 }
small { display: block; color: #6b5a44 }
.filled strong { color: #26703f }
.filled strong::before { content: "✓ " }
.hint { margin: 0.4rem 0 0; color: #5c4b38; font: italic 0.95rem/1.3 var(--font-heading) }

/* Upright phone, or very short window (see style.css): the order is tighter, so that three lines fit. */
@media (max-width: 38.75em), (max-height: 31.25em) {
  .supper { padding: 0.4rem 0.75rem 0.6rem }
  h2 { margin: 0 0 0.2rem; font-size: 1.1rem }
  li { padding: 0.15rem 0 }
  li :global(canvas) { height: 2rem }
}
