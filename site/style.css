@import "stet/look";

@palette { color: #f4b860; gray: cool }

:root {
  --night: #10202e;
  --panel: #182d3e;
  --edge: #2c4558;
  --cream: #f6ecd9;
  --mist: #a9bcc8;
  --lamp: #f4b860;
  --ink: #33291f;
  --font-heading: "Iowan Old Style", Palatino, Georgia, "Liberation Serif", serif;
}

body, main { background: var(--night); color: var(--cream) }
h1, h2, h3 { font-family: var(--font-heading) }
dialog { color: var(--cream) }

/* These bring the look's grays round to the blue of the evening. */
main {
  --background: var(--night);
  --popover: var(--panel);
  --card: var(--panel);
  --secondary: var(--edge);
  --muted: var(--edge);
  --accent: var(--edge);
  --border: var(--edge);
}

/* The table's own padding leaves no room for its words on a phone. */
.fish-table :is(th, td) { padding-inline: 8px }

/* Its columns are set in pixels, so its words stay at the size that fits them. */
.fish-table { --spacing: 4px; --small: 13px; font-size: 14px }

/* A touch screen has them a little larger. */
@media (pointer: coarse) { .fish-table { --small: 14px; font-size: 16px } }

/* All seven evenings fit a phone that's held sideways. */
dialog.results { width: min(21rem, 94vw); padding: 0.75rem 1rem }
.results :is(tr, th, td) { height: auto; padding-block: clamp(0px, 3svh - 10px, 0.5rem) }

main {
  display: grid;
  grid-template:
    "stage masthead" auto
    "stage aside" minmax(0, 1fr)
    "controls aside" auto
    / minmax(0, 1fr) 20.5rem;
  height: 100dvh;
}

.masthead { grid-area: masthead; display: flex; align-items: center; padding: 0.8rem 0.6rem 0.6rem 1.1rem }
h1 { flex: 1; margin: 0; color: var(--lamp); font-size: 1.35rem; font-style: italic; white-space: nowrap }
aside { grid-area: aside; display: grid; gap: 1.1rem; align-content: start; padding: 0.2rem 1.1rem 1rem; overflow-y: auto }
.controls { grid-area: controls }

.stage { grid-area: stage; position: relative; min-height: 0; overflow: hidden }

/* camera.water_under depends on this fit. */
.cove { position: absolute; width: 100%; height: 100%; object-fit: cover; cursor: crosshair; touch-action: none }

.cutaway {
  position: absolute;
  inset: auto auto 2% 1.5%;
  width: min(33%, 24rem);
  margin: 0;
  overflow: hidden;
  border: 2px solid var(--night);
  border-radius: 0.6rem;
  background: var(--night);
  pointer-events: none;
  user-select: none;
}

.cutaway canvas { display: block; width: 100% }
.cutaway figcaption { margin: 0; padding: 0.15em; color: var(--mist); font-size: clamp(0.6rem, 1.5vw, 0.78rem); text-align: center }

.captions {
  position: absolute;
  inset: 0.75rem 0.75rem auto;
  display: grid;
  grid-template-columns: 1fr auto;
  gap: 0.5rem;
  place-items: start;
  pointer-events: none;
  user-select: none;
}

.captions p { margin: 0; padding: 0.35em 0.9em; border-radius: 1.1em; background: #10202ec0; font-size: clamp(0.7rem, 2vw, 0.95rem) }
.captions .throws { color: var(--lamp); font-weight: 700; white-space: nowrap }
.captions .refusal { grid-column: 1 / -1; background: #94422b; color: var(--cream); font-weight: 700 }

/* The breakpoints of every stylesheet are listed here. A media query can't have a name, so each one
   says in a comment which of these it means.

   Name                Query                             At the usual font size, of 16 px
   Small desktop       max-width: 71.875em               up to 1150 px wide
   Narrow window       max-width: 56.25em, or upright    up to 900 px wide
   Upright phone       max-width: 38.75em                up to 620 px wide
   Narrow board        max-width: 37.5em                 up to 600 px wide
   Short window        max-height: 37.5em                up to 600 px tall
   Very short window   max-height: 31.25em               up to 500 px tall
   Sideways phone      min-width: 40em, and very short   from 640 px wide, up to 500 px tall
   Large-font phone    360px <= width < 22.5em           no window at all

   The parts are sized in rem, so the breakpoints are in em, and move with the browser's font.

   The last is meant to match nothing at the usual size, where 22.5em is just 360 px. A larger font
   opens the range: at 24 px it runs from 360 to 540 px. So it finds a phone that the font has left
   with less room than the smallest one usually has. Its 360px keeps a window that's simply narrower
   than that out of it. */

/* Narrow window: the parts are stacked in one column, and the page scrolls. */
@media (max-width: 56.25em), (max-aspect-ratio: 1) {
  main { grid-template: "masthead" "stage" "controls" "aside" / minmax(0, 1fr); height: auto }
  .stage { height: min(88vw, 80dvh) }
  aside { padding-top: 1.1rem }
}

/* Upright phone: the cove leaves room under it for the controls and three lines of an order. */
@media (max-width: 38.75em) {
  .masthead { padding-block: 0.2rem }
  .stage { height: clamp(11rem, 100svh - 27.5rem, 88vw) }
  aside { padding-top: 0.6rem }
}

/* Sideways phone: the order is beside the cove, and the controls are under both. */
@media (min-width: 40em) and (max-height: 31.25em) {
  main {
    grid-template:
      "stage masthead" auto
      "stage aside" minmax(0, 1fr)
      "controls controls" auto
      / minmax(0, 1fr) 18rem;
    height: 100dvh;
  }

  .masthead { padding: 0.1rem 0.2rem 0.1rem 0.6rem }
  h1 { font-size: 1.1rem }
  .stage { height: auto }
  aside { padding: 0 0.6rem 0.6rem }
}

/* Large-font phone: the title wraps, and the notes and the tables take all the width there is. */
@media (360px <= width < 22.5em) {
  h1 { white-space: normal }
  aside { grid-template-columns: minmax(0, 1fr); padding-inline: 0.6rem }
  dialog:has(.fish-table) { width: 100%; max-width: 100%; padding-inline: 12px }
}
