.controls {
  display: grid;
  grid-template-columns: 1fr 1fr 1fr 11.5rem 7.5rem;
  gap: 0.75rem 1.25rem;
  align-items: center;
  padding: 0.8rem 1.25rem;
  background: var(--panel);
}

.setting { display: grid; grid-template-rows: auto 2.25rem; gap: 0.2rem; align-items: center }
.setting p { display: flex; justify-content: space-between; margin: 0; color: var(--mist); font-size: 0.82rem; white-space: nowrap }
.setting b { color: var(--cream); font-weight: 600 }
.setting input, .segmented { width: 100% }
.segmented button { flex: 1; min-width: 0; padding-inline: 0.3rem; font-size: 0.8rem }
@media (max-width: 1150px) {
  .controls { grid-template-columns: 1fr 1fr 1fr; gap: 0.4rem 1.25rem }
  .primary { grid-column: 2 / -1 }
}

@media (max-width: 620px) {
  .controls { grid-template-columns: 1fr 1fr }
  .primary { grid-column: 1 / -1 }
}

.primary { height: 3rem; font-size: 1.05rem; font-weight: 700 }
