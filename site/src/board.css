.haul { width: fit-content; min-width: min(34rem, 94vw); max-width: min(72rem, 94vw) }
h2 { margin: 0; color: var(--lamp); font-size: 1.7rem; line-height: 1.15 }
.award { float: right; margin-left: 1rem; color: var(--lamp); font-size: 1.9rem; line-height: 1 }
.story { margin: 0.3rem 0 1rem; color: var(--mist) }
footer { display: flex; flex-wrap: wrap; gap: 0.6rem; justify-content: end; margin-top: 1rem }

.board {
  --label-height: 2.3rem;
  display: flex;
  flex-wrap: wrap;
  gap: 1rem 2rem;
  max-height: 62dvh;
  padding: 1rem 1.2rem;
  overflow-y: auto;
  border-radius: 0.5rem;
  background: repeating-linear-gradient(#5e412c 0 62px, #45301f 62px 64px, #563b28 64px 126px, #45301f 126px 128px);
  box-shadow: inset 0 0 3rem #0007;
}

.rank { display: grid; flex: auto; grid-template-rows: auto 1fr; min-width: 0 }
header { display: flex; gap: 0.6rem; align-items: baseline; margin-bottom: 0.5rem }
h3 { margin: 0; font-size: 1.15rem }
p { margin: 0; color: #e6d2b3; font-size: 0.85rem }

.measure { display: grid; align-items: end; overflow-x: auto; overflow-y: hidden }
.measure > * { grid-area: 1 / 1 }
.none { margin-bottom: 4rem; font-style: italic; text-align: center }

.mark {
  z-index: 1;
  margin-bottom: var(--label-height);
  border-top: 2px dashed var(--lamp);
  border-bottom: 1px solid #fff4;
  color: var(--lamp);
  font-size: 0.8rem;
  font-weight: 700;
}

ol { display: flex; gap: 3px; align-items: end; width: max-content; margin: 0; padding: 0 }
.mark ~ ol { padding-left: 3rem }
li { display: grid; justify-items: center; margin: 0 }
li p { width: 2rem; height: var(--label-height); padding-top: 0.25rem; border-radius: 0.3rem; font-size: 0.68rem; line-height: 1.2; text-align: center }
li b { display: block; font-size: 0.85rem }
.kept p { background: var(--lamp); color: var(--ink) }
.fish :global(canvas) { display: block; width: auto; max-width: none; height: 100%; filter: drop-shadow(2px 3px 2px #0008) }

@media (max-width: 600px) {
  .haul { padding: 1rem }
  h2, .award { font-size: 1.3rem }
  .board { padding: 0.75rem }
  footer button { flex: auto }
}
