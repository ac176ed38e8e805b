@import "stet/look";
@palette { color: #4cc3e8; gray: cool }

:root {
  --font-heading: "Iowan Old Style", Palatino, Georgia, serif;
  --dialog-heading-font: italic 400 1.4rem/1.3 var(--font-heading);

  --deep-water: #04122b;
  --glacier: #9fe4ff;
  --snow: #e8f4ff;
  --dim-snow: #bcd6ee;
  --faint-white: #ffffff1c;

  /* The picture shows through a card or the strength bar, and not through a sheet, which is a dialog or a notice. */
  --card-fill: #04142fd0;
  --sheet-fill: #071a3a;
  --sheet-edge: #ffffff24;
}

html, body { margin: 0; height: 100%; overflow: hidden; background: var(--deep-water); }
canvas { position: fixed; inset: 0; width: 100%; height: 100%; touch-action: none; cursor: crosshair; outline: none; }

/* The picture's own outline would be under the shading of the masthead and the cards. The dark lines set this off from snow. */
.focus-ring { position: fixed; inset: 2px; border: 3px solid var(--glacier); box-shadow: 0 0 0 2px var(--deep-water), inset 0 0 0 2px var(--deep-water); pointer-events: none; }

/* What's laid over the picture lets the pointer through to the ice, except on its controls.
   In Stet's widgets, a .toast is a notice, and a .floating-panel is a tooltip. */
.masthead, .foot { position: fixed; inset-inline: 0; margin: 0; pointer-events: none; color: var(--snow); }
.toasts, .toast, .floating-panel { pointer-events: none; }
.masthead button, .cards button, .toast button { pointer-events: auto; }

.masthead {
  top: 0; display: grid; grid-template-columns: 1fr auto auto auto; gap: 0 1.5rem; align-items: center;
  grid-template-areas: "title season tally toolbar" "goal goal goal toolbar"; padding: 0.8rem 1.25rem 2.5rem;
  background: linear-gradient(#031028e6, #031028a0 45%, transparent);
}
.masthead hgroup { display: contents; }
.masthead h1 { grid-area: title; margin: 0; white-space: nowrap; font: italic 400 1.7rem/1.2 var(--font-heading); letter-spacing: 0.01em; }
.masthead hgroup p { grid-area: goal; margin: 0.15rem 0 0; font-size: 0.9rem; color: var(--dim-snow); }
.masthead .tally { grid-area: tally; display: flex; flex-wrap: wrap; align-items: baseline; gap: 0 0.6rem; margin: 0; white-space: nowrap; }
.tally strong, .clock strong { font: 400 1.7rem/1.2 var(--font-heading); font-variant-numeric: lining-nums tabular-nums; color: white; }
.season, .clock { display: flex; align-items: center; gap: 0.4rem; margin: 0; }
.season { grid-area: season; justify-self: end; gap: 0.7rem; }
.clock { color: var(--glacier); }
.toolbar { grid-area: toolbar; align-self: start; display: flex; gap: 0.15rem; }
.toolbar button { color: #d5e9fb; }
.toolbar button[aria-pressed="true"] { color: var(--deep-water); background: var(--glacier); }
.no-gpu { position: fixed; inset: 45% 1rem auto; text-align: center; color: var(--snow); }

.foot { bottom: 0; }

/* It lies in the shading above the cards, on the side that notices don't reach. */
.strength {
  position: absolute; top: 0.3rem; left: 0.5rem; display: flex; align-items: center; gap: 0.5rem; padding: 0.15rem 0.6rem;
  border: 1px solid var(--faint-white); border-radius: 1rem; background: var(--card-fill); font-size: 0.75rem; line-height: 1rem;
}
.strength.weak { color: #ffb03a; border-color: currentColor; }
.strength .bar { display: flex; width: 6rem; height: 0.5rem; border-radius: 0.25rem; overflow: hidden; background: #ffffff2e; }
.strength .fill { background: currentColor; }

.cards {
  display: flex; gap: 0.6rem; justify-content: center; margin: 0; padding: 2.5rem 1rem 0.8rem; list-style: none;
  background: linear-gradient(transparent, #031028b0);
}
.cards li { flex: 0 1 21rem; min-width: 0; margin: 0; }
.pod {
  display: grid; grid-template-columns: 1fr auto; gap: 0.15rem 0.6rem; width: 100%; height: 100%;
  align-content: start; padding: 0.55rem 0.8rem; text-align: start; white-space: normal;
  border: 1px solid var(--faint-white); border-radius: 0.6rem; background: var(--card-fill);
}
.pod:hover, .pod[aria-pressed="true"] { border-color: currentColor; }
.about { display: flex; flex-wrap: wrap; align-items: baseline; gap: 0 0.5rem; }
.about strong { font: italic 400 1.1rem/1.3 var(--font-heading); }
.about small { font-size: 0.75rem; color: #9db8d6; }
.doing { grid-column: 1 / -1; font-size: 0.85rem; color: var(--snow); }

.air { display: flex; gap: 3px; align-items: flex-end; height: 1.3rem; }
.lungs { display: flex; align-items: flex-end; width: 5px; height: 100%; border-radius: 3px; overflow: hidden; background: var(--faint-white); }
.lungs span { width: 100%; background: currentColor; opacity: 0.55; transition: height 0.4s, opacity 0.4s; }
.lungs.breathing span { background: white; opacity: 1; }
.lungs.calf { height: 65%; }

/* Its footer sticks to the bottom edge, since the button there has the focus and would otherwise scroll the top out of sight. */
.guide { width: 38rem; padding-bottom: 0; border-color: var(--sheet-edge); background: var(--sheet-fill); pointer-events: auto; }
.guide footer { position: sticky; bottom: 0; margin-top: 0.5rem; padding-block: 0.6rem 0.8rem; background: inherit; }
.guide h2 { font: var(--dialog-heading-font); }
.guide p { margin-block: 0.75rem; color: inherit; }
.guide dt { color: var(--glacier); }
.guide dl:not(.shortcuts) { display: grid; grid-template-columns: max-content 1fr; gap: 0.4rem 1rem; font-size: 0.9rem; }
.guide dd { margin: 0; }

.result { width: 32rem; border-color: var(--sheet-edge); background: var(--sheet-fill); pointer-events: auto; }
.result h2 { font: var(--dialog-heading-font); outline: none; }
.result .spare { margin: 0.3rem 0 0; color: var(--glacier); }
.result ol { margin: 0.75rem 0 0; padding: 0; list-style: none; font-size: 0.9rem; }
.result li { display: flex; flex-wrap: wrap; justify-content: space-between; align-items: baseline; gap: 0 1rem; margin: 0; padding-block: 0.3rem; border-top: 1px solid var(--faint-white); }
.result strong { font: italic 400 1.05rem/1.3 var(--font-heading); }
.result .fate { color: var(--dim-snow); }
.result .safe .fate { color: #a5f5d5; }

.toasts { --toasts-inset: 4.5rem 1rem auto auto; }
.toast { border-color: var(--sheet-edge); background: var(--sheet-fill); }

@media (max-width: 1100px) {
  .pod { padding: 0.4rem 0.55rem; gap: 0 0.3rem; }
  .about strong { font-size: 0.95rem; }
  .air { gap: 2px; height: 1rem; }
  .lungs { width: 3px; }
  .doing { font-size: 0.75rem; }
  .about small { font-size: 0.7rem; }
}

@media (max-width: 960px) {
  .masthead { column-gap: 1rem; }
  .masthead h1, .tally strong, .clock strong { font-size: 1.35rem; }
  .masthead .tally { column-gap: 0.4rem; font-size: 0.75rem; line-height: 1; }
  .tally strong { line-height: 1; }
}

@media (max-width: 780px) {
  .masthead { column-gap: 0.5rem; padding-inline: 0.75rem; }
}

@media (max-width: 720px) {
  .masthead { display: flex; flex-wrap: wrap; justify-content: space-between; gap: 0.1rem 0.3rem; }
  .masthead hgroup p { order: 1; flex-basis: 100%; font-size: 0.85rem; }
  .masthead .tally { order: 1; flex: 1 0 min-content; }
  .toolbar { order: 1; }
  .cards { display: grid; grid-template-columns: 1fr 1fr; gap: 0.4rem; padding: 2rem 0.5rem 0.5rem; }
  .pod { padding-block: 0.25rem; }
  .about { min-width: 0; }
  .air { align-self: start; }
  .about strong { line-height: 1.05; }
  .about small, .doing { line-height: 1.1; }
  .about small { white-space: nowrap; }
  .toasts { --toasts-inset: 8rem 0.5rem auto auto; }
}

@media (max-height: 480px) {
  .result { padding: 0.7rem 1.25rem; }
  .result h2 { margin-bottom: 0; font-size: 1.2rem; }
  .result .spare { margin: 0; }
  .result ol { margin-top: 0.3rem; font-size: 0.85rem; }
  .result li { padding-block: 0.1rem; }
  .result strong { font-size: 0.95rem; }
  .result footer { margin-top: 0.4rem; }
}
