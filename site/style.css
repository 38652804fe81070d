@import "stet/look";
@palette { color: #f0a848 }

:root {
  --font-heading: Georgia, "Times New Roman", serif;
  --gold: #ffc670;
  --pale-gold: #ffe2b0;
  --dive-gold: #ffd866; /* A diver's trail. */
  --ink: #1c1428; /* Words on a bright ground. */
  --glass: rgb(20 16 38 / 0.86); /* A panel that the sky shows through. */
  --navy: #1b1630; /* A panel that it doesn't. */
  --side-margin: 1.25rem;
}

@media (max-width: 1180px) {
  :root { --side-margin: 0.6rem; }
}

html, body { height: 100%; margin: 0; overflow: hidden; background: #141230; }

/* The panels are stacked in one column, so that none can cover another. */
main { position: fixed; inset: 0; display: flex; flex-direction: column; color: #fff6ea; font-variant-numeric: tabular-nums; }
canvas { position: fixed; inset: 0; width: 100%; height: 100%; touch-action: none; cursor: crosshair; }
.no-gpu { position: fixed; inset: 45% 0 auto; text-align: center; }

/* The panels let the pointer through to the sky, except at a button or the log, which scrolls. */
main > header, main > footer, .cards { position: relative; pointer-events: none; user-select: none; }
main button, .log { pointer-events: auto; }
main > header, main > footer { display: flex; flex-wrap: wrap; justify-content: space-between; gap: 0.5rem 1rem; }

/* ---- The header ---- */

main > header {
  margin-bottom: -1.7rem; padding: 0.9rem var(--side-margin) 2rem; align-items: start;
  background: linear-gradient(rgb(14 18 52 / 0.4), transparent);
  text-shadow: 0 1px 5px rgb(14 18 52 / 0.7);
}
h1 { margin: 0; font-size: 1.6rem; font-weight: 400; font-style: italic; color: inherit; }
.news { margin: 0; color: inherit; }
.stove-line {
  width: fit-content; margin: 0.15rem 0; padding: 0.1rem 0.5rem; font-size: 0.85rem; line-height: 1.3;
  color: #ffd9a8; background: var(--glass); border-radius: var(--radius); text-shadow: none;
}
.stove-line svg { margin-right: 0.3em; color: #ff8f4a; vertical-align: -0.15em; }
.hint { margin: 0; font-size: 0.85rem; color: var(--pale-gold); }
.figures { display: flex; gap: 1.1rem; margin: 0; text-align: right; }
.figures > div { min-width: 3.4rem; }
.figures dt { font-size: 0.72rem; color: inherit; opacity: 0.9; }
.figures dd { margin: 0; font-size: 1.15rem; white-space: nowrap; }

@media (max-width: 700px) {
  main > header { justify-content: start; }
  .figures { text-align: left; }
}

/* ---- The toolbar ---- */

main > footer { padding: 0.6rem var(--side-margin); align-items: end; }
.chimneys, .tools { display: flex; gap: 0.4rem; }
.chimneys { align-items: end; }
.tools button { color: inherit; }
.tools > * { background: var(--glass); }
.tools button:disabled { opacity: 1; color: rgb(255 246 234 / 0.35); }
.tools [aria-pressed="true"] { background: var(--gold); color: var(--ink); }

.chimney {
  display: grid; grid-template-columns: auto 1fr; gap: 0.15rem 0.5rem; align-items: center;
  width: 9.6rem; padding: 0.35rem 0.6rem; font-size: 0.8rem; line-height: 1.2; text-align: left;
  background: var(--glass); border: 1px solid rgb(255 190 110 / 0.45); border-radius: var(--radius);
}
.chimney:hover { border-color: var(--gold); }
.chimney.capped { border-style: dashed; border-color: #7fb5a5; }
.chimney .state { color: var(--gold); text-align: right; white-space: nowrap; }
.chimney.capped .state { color: #9fd8c6; }
.chimney .fire { grid-column: 1 / -1; border-radius: 0.25rem; font-weight: 600; text-align: center; white-space: nowrap; color: var(--ink); background: #ff9f5a; }
.chimney small { color: inherit; opacity: 0.8; text-align: right; white-space: nowrap; }
.gauge { height: 4px; min-width: 2.6rem; border-radius: 2px; background: rgb(255 255 255 / 0.2); }
.gauge > span { display: block; height: 100%; border-radius: inherit; background: var(--gold); }

/* As the window narrows, the toolbar gives up space and then words, so as to stay on the lawn.
   layout.tests tries both sides of each of these widths. */
@media (max-width: 1400px) {
  .chimneys, .tools { gap: 0.25rem; }
  .tools button { min-width: 2.2rem; padding-inline: 0.4rem; }
}

@media (max-width: 1220px) {
  .tools .word { display: none; }
}

@media (max-width: 1180px) {
  .chimney { width: 9.2rem; }
}

/* Just above the changes at 995px and 700px, the tools only fit beside the chimneys' buttons if
   they're squeezed. Otherwise they'd take a second row, and push those buttons off the lawn. */
@media (995px < width <= 1020px), (700px < width <= 740px) {
  .tools { gap: 2px; }
  .tools button { min-width: 1.9rem; padding-inline: 0.2rem; }
}

@media (max-width: 995px) {
  .chimney { width: 4.8rem; grid-template-columns: 1fr; gap: 0.1rem; padding: 0.2rem 0.15rem 0.3rem; text-align: center; }
  .chimney .state, .chimney .fire { font-size: 0.68rem; text-align: center; white-space: normal; }
  .chimney small { display: none; }
  .gauge { margin-inline: 0.3rem; }
}

/* From here down, the chimneys' buttons have one row and the tools have another. */
@media (max-width: 700px) {
  main > footer { justify-content: start; }
  .chimneys, .tools { width: 100%; }
  .chimney, .tools > button { flex: 1; }
}

/* Ten buttons have to share one row. */
@media (max-width: 420px) {
  .tools { gap: 2px; }
  .tools button { flex: 1; min-width: 0; padding-inline: 0; }
  .tools .segmented { flex: 4; display: grid; grid-template-columns: repeat(4, 1fr); }
}

/* ---- The cards and the log ---- */

/* The cards share whatever room is left between the header and the toolbar. */
.cards { flex: 1; min-height: 0; display: flex; gap: 0.5rem; padding-inline: var(--side-margin); }
.cards > aside {
  flex: none; width: min(25rem, 40vw - 1.25rem);
  padding: 0.5rem 0.75rem; font-size: 0.85rem; background: var(--glass); border-radius: var(--radius);
}
.cards h2 { margin: 0; font-family: var(--font-heading); font-size: 1rem; font-weight: 400; font-style: italic; color: var(--gold); }
.cards p { margin: 0; }

.story { align-self: end; }
.story svg { display: block; width: 100%; margin-top: 0.3rem; background: rgb(255 255 255 / 0.07); }
.story .unseen { fill: rgb(255 255 255 / 0.25); }
.story .seen { fill: var(--dive-gold); }
.story .own { fill: white; }
.story .margin { fill: rgb(255 255 255 / 0.3); }

.entry, .log { align-self: start; margin-left: auto; }
.entry dl { display: flex; justify-content: space-between; gap: 0.3rem; margin: 0.15rem 0; }
.entry dt { font-size: 0.85em; color: inherit; opacity: 0.8; }
.entry dd { margin: 0; font-size: 1.15em; }
.run { color: var(--pale-gold); }

.cards > .log { flex: 0 1 auto; display: flex; flex-direction: column; gap: 0.25rem; width: 40rem; min-width: 0; max-height: 100%; min-height: 0; background: var(--navy); }
.log > header { display: flex; align-items: center; gap: 0.75rem; }
.log > header button { margin-left: auto; }
.log > div { min-height: 0; margin-inline: 0; overflow: auto; }
.log table, .log tr { --row-background: var(--navy); }
.log th, .log td { height: auto; padding: 0.2rem 0.4rem; font-size: 0.8rem; background: var(--navy); }

/* The followed swift is in the middle, so the cards go above and below it if there's no room beside it. */
@media (max-width: 700px) and (orientation: portrait) {
  .cards { flex-direction: column; }
  .cards > aside, .cards > .log { width: 100%; }
  .story + aside { margin-top: auto; }
}

/* ---- The guide ---- */

.guide { background: var(--navy); }
.guide h2 { font-family: var(--font-heading); font-weight: 400; font-style: italic; outline: none; }
.guide .dives { color: var(--dive-gold); }
.guide .pulls-out { color: #7fe4ff; }
.guide .changes-queue { color: #7dee86; }
.guide p { color: inherit; }

/* ---- Short windows ---- */

/* Every panel gives up some height, so that a card still fits between the header and the toolbar. */
@media (max-height: 420px), (max-width: 700px) and (max-height: 620px) {
  main > header { padding-top: 0.4rem; }
  main > footer { padding-block: 0.3rem; row-gap: 0.25rem; }
  main:has(aside) h1, main:has(aside) .hint, .story small { display: none; }
  .news { font-size: 0.85rem; line-height: 1.3; }
  .stove-line { font-size: 0.78rem; }
  .figures { line-height: 1.2; }
  .figures dd { font-size: 1rem; }
  .cards > aside { padding: 0.25rem 0.5rem; font-size: 0.78rem; line-height: 1.25; }
}
