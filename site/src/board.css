/* Only the board scrolls, so the words above it and the buttons below it stay whole. */
.haul { display: flex; flex-direction: column; width: fit-content; min-width: min(34rem, 94vw); max-width: min(72rem, 94vw) }
.haul > div { margin: 0 }
h2 { margin: 0; color: var(--lamp); font-size: 1.7rem; line-height: 1.15 }
.award { float: right; margin-left: 1rem; color: var(--lamp); font-size: 1.9rem; line-height: 1 }
.story { margin: 0.3rem 0 1rem; color: var(--mist) }

.score { display: flex; gap: 0 0.5rem; align-items: center; margin: -0.3rem 0 0.8rem }
.score p { color: var(--lamp); font-weight: 700; line-height: 1.2 }
.points { display: flex; flex: auto; flex-wrap: wrap; gap: 0.3rem; margin: 0 }
.points div { flex: auto; padding: 0.25rem 0.3rem; border-radius: 0.4rem; background: var(--night); line-height: 1.2; text-align: center; white-space: nowrap }
.points dt { color: var(--mist); font-size: 0.78rem; font-weight: 400 }
.points dd { margin: 0; font-size: 1.15rem; font-weight: 700 }
.points div:last-child dd { color: var(--lamp) }
.haul:has(.points) { --points-height: 3.4rem }

footer { display: flex; flex-wrap: wrap; gap: 0.6rem; justify-content: end; margin-top: 1rem }

.board {
  /* A centimeter of fish shrinks on a short screen, so that a 58 cm bass fits in the room that the
     words, labels and buttons leave. */
  --cm: clamp(1.5px, (var(--room) - var(--points-height, 0px)) / 58, 4px);
  --room: calc(100svh - 20rem);
  --label-height: 2.3rem;
  display: flex;
  flex-wrap: wrap;
  gap: 1rem 2rem;
  min-height: 3rem;
  max-height: 62dvh;
  padding: 1rem 1.2rem;
  overflow-y: auto;
  border-radius: 0.5rem;
  background: repeating-linear-gradient(#5e412c 0 62px, #45301f 62px 64px, #563b28 64px 126px, #45301f 126px 128px);
  box-shadow: inset 0 0 3rem #0007;
}

/* It sits on the board's edge and takes no room, so nothing moves as it comes and goes. */
.more {
  z-index: 2;
  display: flex;
  flex: none;
  gap: 0.2rem;
  align-items: center;
  align-self: center;
  height: 1.3rem;
  margin: -0.45rem 0 -0.85rem;
  padding: 0 0.5rem 0 0.7rem;
  border-radius: 1rem;
  background: var(--cream);
  color: var(--ink);
  font-size: 0.78rem;
  font-weight: 700;
  pointer-events: none;
}

.rank { display: grid; flex: auto; grid-template-rows: auto 1fr; min-width: 0 }
header { display: flex; gap: 0.6rem; align-items: baseline; margin-bottom: 0.5rem }
h3 { margin: 0; font-size: 1.15rem }
p { margin: 0; color: #e6d2b3; font-size: 0.85rem }

.measure {
  --ordered-height: calc(var(--ordered) * var(--cm));
  position: relative;
  display: flex;
  flex-wrap: wrap;
  gap: 0.5rem 3px;
  align-content: end;
  align-items: end;
}

.none { flex: 1; margin: 0 3rem 4rem 0; font-style: italic; text-align: center; white-space: nowrap }

.mark {
  width: 2.8rem;
  height: var(--ordered-height);
  margin: 1.7rem 0 var(--label-height);
  padding-top: 2px;
  color: var(--lamp);
  font-size: 0.8rem;
  font-weight: 700;
  white-space: nowrap;
}

/* With no top of its own, it stays level with what it's in, and spans that row of the measure. */
.line {
  position: absolute;
  z-index: 1;
  inset-inline: 0;
  height: var(--ordered-height);
  border-top: 2px dashed var(--lamp);
  border-bottom: 1px solid #857162;
}

/* A season may order bass of 58 cm, which leaves no room to spare above the line. */
.haul:has(.points) .mark { margin-top: 0 }

.mark .line { margin-top: -2px }
li .line { margin-top: calc(-1 * var(--ordered-height)) }

ol { display: contents }
li { display: block; margin: 0 }
li p { width: 2rem; height: var(--label-height); margin-inline: auto; padding-top: 0.25rem; border-radius: 0.3rem; font-size: 0.68rem; line-height: 1.2; text-align: center }
li b { display: block; font-size: 0.85rem }
.kept p { background: var(--lamp); color: var(--ink) }
.fish { height: calc(var(--length) * var(--cm)); margin-top: calc(max(0, var(--ordered) - var(--length)) * var(--cm)) }
.fish :global(canvas) { display: block; width: auto; max-width: none; height: 100%; margin-inline: auto; filter: drop-shadow(2px 3px 2px #0008) }

/* style.css lists the breakpoints. Narrow board: on an upright phone, the points get a row of their own. */
@media (max-width: 37.5em) {
  .haul { padding: 1rem }
  h2, .award { font-size: 1.3rem }
  .board { --room: min(100svh - 27rem, 58 * 3px); padding: 0.75rem }
  footer button { flex: auto }
  .score { flex-wrap: wrap; margin: -0.8rem 0 0.3rem }
  .points { flex-basis: 100%; gap: 2px }
  .points div { padding-inline: 0 }
  .points dt { font-size: 0.66rem }
}

/* Very short window, as on a sideways phone: the words are squeezed, to leave room for the fish. */
@media (max-height: 31.25em) {
  .haul { max-height: calc(100dvh - 0.75rem); padding: 0.6rem 0.8rem }
  h2, .award { font-size: 1.3rem }
  .story { margin: 0.1rem 0 0.4rem }
  .board { --room: calc(100svh - 14.75rem); max-height: none; padding: 0.4rem 0.75rem 0.7rem }
  header { margin-bottom: 0.1rem }
  .haul:has(.points) { --points-height: 1.7rem }
  .score { flex-wrap: nowrap; margin: 0 0 0.4rem }
  .points div { display: flex; gap: 0.4rem; justify-content: center; align-items: baseline; padding: 0.1rem 0.3rem }
  .points dd { font-size: 0.9rem }
}

/* Large-font phone, which matches no window at the usual size: the words wrap, and crowd the fish. */
@media (360px <= width < 22.5em) {
  .score { flex-wrap: wrap }
  .board { --room: min(100svh - 27rem, 58 * 3px) }
}

/* Narrow board, or short window: there may be room for just one row, so a kind that was caught gets it. */
@media (max-width: 37.5em), (max-height: 37.5em) {
  .rank:has(.none) { order: 1 }
}
