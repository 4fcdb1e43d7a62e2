.controls {
  display: grid;
  grid-template-columns: 1fr 1fr 1fr 11.5rem 7.5rem;
  gap: 0.75rem 1.25rem;
  align-items: center;
  padding: 0.8rem 1.25rem;
  background: var(--panel);
}

.setting { display: grid; grid-template-rows: auto 2.25rem; gap: 0.2rem; align-items: center }
.setting p { display: flex; justify-content: space-between; margin: 0; color: var(--mist); font-size: 0.82rem; white-space: nowrap }
.setting b { color: var(--cream); font-weight: 600 }
.setting input, .segmented { width: 100% }
.segmented button { flex: 1; min-width: 0; padding-inline: 0.3rem; font-size: 0.8rem }

/* style.css lists the breakpoints. Small desktop: the mesh and the button go under the sliders. */
@media (max-width: 71.875em) {
  .controls { grid-template-columns: 1fr 1fr 1fr; gap: 0.4rem 1.25rem }
  .primary { grid-column: 2 / -1 }
}

/* Upright phone: the settings are in two columns, with the button under them. */
@media (max-width: 38.75em) {
  .controls { grid-template-columns: 1fr 1fr }
  .primary { grid-column: 1 / -1 }
}

.primary { height: 3rem; font-size: 1.05rem; font-weight: 700 }

/* Sideways phone: everything is in one low row. */
@media (min-width: 40em) and (max-height: 31.25em) {
  .controls { grid-template-columns: 1fr 1fr 1fr minmax(9.5rem, 1.2fr) 6rem; gap: 1.5vw; padding: 0.25rem 0.6rem 0.5rem }
  .setting p { font-size: clamp(0.68rem, 1.6vw, 0.82rem) }
  .primary { grid-column: auto; padding-inline: 0; font-size: 0.95rem }
  .onward { padding-inline: 0.4rem; line-height: 1.1; white-space: normal }
}

/* Large-font phone, which matches no window at the usual size: each control has a row of its own. */
@media (360px <= width < 22.5em) {
  .controls { grid-template-columns: minmax(0, 1fr) }
}
