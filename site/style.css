@import "stet/look";

@palette { color: #ffb938; gray: cool }

/* The page is a long exposure at night: the dot is a lamp, and its trail is the only warm thing. */
:root {
  --night: #0b1220;
  --sky: #111c33;
  --earth: #1b2947;
  --edge: #263658;
  --track: #6f86b6;
  --wheel: #c9d5ee;
  --faint: #9fb0d2;
  --lamp: #ffb938;
  --ink: #6fd3ff;
  --right: #6ee7a8;
  --nearly: #d3b6ff;
  --wrong: #ff8a9b;
  --font-heading: "Iowan Old Style", "Palatino Linotype", Palatino, Georgia, serif;
  --radius: 10px;
  --background: var(--night);
  --card: var(--sky);
  --popover: var(--sky);
  --secondary: var(--earth);
  --muted: var(--earth);
  --accent: var(--edge);
  --border: var(--edge);
  --muted-foreground: var(--faint);
}

/* The frame */

.app {
  display: grid;
  grid-template: auto 1fr auto / minmax(0, 1fr);
  gap: 14px;
  max-width: 1600px;
  min-height: 100dvh;
  margin: auto;
  padding: 14px 20px;
}

.masthead { display: flex; align-items: center; gap: 4px; }

h1 {
  display: flex;
  align-items: center;
  gap: 12px;
  margin: 0 auto 0 0;
  font-size: 1.6rem;
  font-weight: 500;
  white-space: nowrap;
}

h1 img { width: 1.4em; }

main { display: grid; grid-template-columns: minmax(0, 1fr) 21.5rem; gap: 22px; min-height: 31rem; }

.panel { display: flex; flex-direction: column; gap: 14px; outline: none; }

/* The board. Its corners are square, since round ones would hide ink that's held at the edge. */

.stage {
  position: relative;
  overflow: hidden;
  border: 1px solid var(--edge);
  background: radial-gradient(#ffffff14 1px, transparent 1.5px) center / 28px 28px, var(--sky);
}

.stage > svg {
  position: absolute;
  scroll-margin-top: 8rem;
  width: 100%;
  height: 100%;
  fill: none;
  stroke-linecap: round;
  stroke-linejoin: round;
  user-select: none;
  -webkit-user-select: none;
}

.earth { fill: var(--earth); }
.ring-wall { stroke: var(--edge); stroke-width: 18; }
.track, .screw { stroke: var(--track); stroke-width: 2.5; }
.finish { stroke: var(--track); stroke-width: 1.5; stroke-dasharray: 2 7; }
.sign { fill: var(--faint); font-size: 15px; letter-spacing: 0.08em; text-anchor: middle; }
.wheel { stroke: var(--wheel); }
.tire { fill: #c9d5ee12; stroke-width: 3; }
.notches { stroke-width: 9; stroke-dashoffset: 1; stroke-linecap: butt; }
.spoke { stroke-width: 1.2; opacity: 0.35; }
.hub { fill: var(--sky); stroke-width: 2.5; }
.arm { stroke: var(--wheel); stroke-width: 2; }
.arm.beyond { stroke-width: 4; }
.dot { fill: var(--lamp); stroke: #fff4dc; stroke-width: 2; }
.halo { stroke: none; opacity: 0.25; }
.truth { stroke: var(--lamp); stroke-width: 3.5; filter: drop-shadow(0 0 5px #ff9a1f); }
#board { outline: none; }
.stage:has(:focus-visible) { border-color: var(--ink); }
#board.open { cursor: crosshair; touch-action: none; }
.ink { stroke: var(--ink); stroke-width: 4; }
.ink.too-quick { stroke: var(--wrong); stroke-dasharray: 9 11; }
.nib { fill: white; stroke: var(--ink); stroke-width: 2; }
.eraser { fill: #ffffff1f; stroke: white; stroke-width: 1.5; vector-effect: non-scaling-stroke; }
.seen { stroke: var(--ink); stroke-width: 1.5; stroke-dasharray: 3 4; }
.glow { stroke: #ff7a2f; opacity: 0.09; }
.afterimage { stroke: var(--lamp); opacity: 0.22; }
.verdict { stroke: currentColor; stroke-width: 2.5; animation: appear 0.5s; }
.is-found { color: var(--right); }
.is-misplaced { color: var(--nearly); }
.is-missed, .is-extra { color: var(--wrong); }
.is-extra > :first-child { stroke-dasharray: 3 5; }

.verdict text {
  fill: currentColor;
  stroke: var(--sky);
  stroke-width: 5;
  paint-order: stroke;
  font-size: 15px;
  font-weight: 600;
  text-anchor: middle;
  dominant-baseline: middle;
}

.hint {
  position: absolute;
  inset: 14px 16px auto;
  margin: 0;
  color: var(--faint);
  font: italic 1.1rem var(--font-heading);
  pointer-events: none;
}

.closed .hint { max-width: 7.5em; }
.stage:not(.closed) .hint { top: 10%; font-size: clamp(1rem, 2vw, 1.5rem); text-align: center; }

.legend {
  position: absolute;
  inset: 12px auto auto 14px;
  margin: 0;
  padding: 0;
  font-size: 0.8rem;
  list-style: none;
  pointer-events: none;
}

.legend li { display: flex; align-items: center; gap: 6px; }
.legend li::before { content: ""; width: 14px; border-top: 3px solid; border-radius: 2px; }
.yours { color: var(--ink); }
.true { color: var(--lamp); }

/* The panel */

:where(.panel) :is(p, h2) { margin: 0; }
.panel h2, .summary h2 { font: 500 1.85rem/1.25 var(--font-heading); }
.kicker { display: flex; justify-content: space-between; }

.kicker, .tour h2 {
  color: var(--faint);
  font: 600 0.72rem/1.6 var(--font-sans);
  letter-spacing: 0.08em;
  text-transform: uppercase;
}

.question { font-size: 1.1rem; line-height: 1.5; }
.question strong { color: var(--lamp); }
.one-go { color: var(--nearly); }
.how-to { margin: 0; padding: 16px 0 0 1.4em; border-top: 1px solid var(--edge); color: var(--faint); }
.how-to li + li { margin-top: 10px; }
.how-to li::marker { color: var(--lamp); }

/* A warning covers the steps, so that the panel keeps its height and the board holds still. */
.advice { display: contents; }
.advice:has(.warning) { display: grid; }
.advice:has(.warning) > * { grid-area: 1 / 1; }
.warning + .how-to { visibility: hidden; }
.warning { display: flex; gap: 8px; color: var(--wrong); }
.warning svg { flex: none; margin-top: 0.2em; }

.reading { min-height: 3em; margin-top: auto; color: var(--faint); align-content: end; }
.reading strong { color: var(--ink); }
.actions { display: flex; flex-wrap: wrap; gap: 8px; }
.actions button { flex: 1; min-height: 2.75rem; white-space: nowrap; }
.tools button { min-width: 0; padding-inline: 0; gap: 5px; }
.tools [aria-pressed="true"] { background: var(--ink); color: var(--night); }
.result { display: grid; gap: 14px; outline: none; animation: appear 0.5s; }
.headline { display: flex; align-items: center; gap: 10px; font: italic 1.2rem var(--font-heading); }
.stars, .stars span { display: inline-flex; gap: 0.1em; }
.stars svg { width: 1.1em; height: 1.1em; fill: #34466e; stroke: none; }
.stars .earned svg { fill: var(--lamp); }

.mark h3 {
  display: flex;
  align-items: baseline;
  justify-content: space-between;
  margin: 0;
  font: 600 0.95rem var(--font-sans);
}

.mark b { margin-left: auto; font-size: 1.5rem; line-height: 1; }
.mark .friend { min-width: 6.2em; text-align: end; }
.mark ul { margin: 0; padding: 0; color: var(--faint); font-size: 0.85rem; list-style: none; }
.bar { height: 6px; margin: 5px 0; border-radius: 3px; background: var(--edge); overflow: hidden; }
.bar div { height: 100%; background: var(--ink); animation: fill 0.8s ease-out; }
.lesson { font-size: 0.95rem; line-height: 1.45; }
.lesson strong { color: var(--lamp); }
.farewell { color: var(--right); }
.replay { display: flex; align-items: center; gap: 8px; margin-top: auto; }
.replay input { flex: 1; min-width: 0; }

/* A challenge's summary */

.summary { display: flex; flex-direction: column; grid-column: 1 / -1; gap: 18px; }
.summary hgroup { outline: none; }
.summary :is(p, h2, dl, dd) { margin: 0; }
.totals { display: flex; justify-content: space-between; gap: 10px; max-width: 36rem; }
.totals dt, .totals dd { color: var(--faint); font-size: 0.9rem; }
.totals b { color: var(--ink); font-size: clamp(1.4rem, 4vw, 2.2rem); line-height: 1.2; }
.gallery { display: grid; grid-template-columns: repeat(auto-fit, minmax(9.25rem, 1fr)); gap: 10px; }

.picture {
  display: flex;
  flex-direction: column;
  align-items: stretch;
  gap: 2px;
  padding: 0 0 10px;
  overflow: hidden;
  border: 1px solid var(--edge);
  border-radius: 12px;
  background: var(--sky);
  font-size: 0.85rem;
}

.picture:hover { border-color: var(--lamp); }
.picture > svg { width: 100%; height: auto; aspect-ratio: 4 / 3; margin-bottom: 6px; fill: none; }
.picture :is(.ink, .truth) { stroke-linecap: round; stroke-linejoin: round; vector-effect: non-scaling-stroke; }
.picture .truth { stroke-width: 1.5; }
.picture :is(.sign, .finish) { display: none; }
.caption { display: flex; align-items: center; justify-content: space-between; padding: 0 8px; color: var(--faint); }
.caption :is(b, strong) { color: var(--foreground); }
.panel .friend, .summary .friend { color: var(--nearly); }

/* The tour */

.tour { display: flex; flex-wrap: wrap; gap: 10px 22px; }
.tour h2 { margin: 0 0 4px; }
.tour div { display: flex; gap: 6px; }

.tile {
  display: flex;
  flex: 1 1 auto;
  flex-direction: column;
  align-items: center;
  justify-content: center;
  gap: 3px;
  width: 2.6rem;
  height: 3.9rem;
  padding: 4px;
  border: 1px solid var(--edge);
  border-radius: 10px;
  background: var(--sky);
  color: var(--faint);
  font: 1.1rem var(--font-heading);
}

.tile:hover { background: var(--earth); }
.tile[aria-current] { border-color: var(--lamp); color: var(--lamp); }
.tile > svg { width: 100%; height: 2.3rem; fill: none; stroke: var(--lamp); stroke-linejoin: round; }
.tile > svg path { stroke-width: 1.4; vector-effect: non-scaling-stroke; }
.tile .stars { font-size: 0.58rem; }

/* The dialogs */

dialog h2 { font: 500 1.5rem var(--font-heading); outline: none; }
dialog.help, dialog.challenges { width: min(36rem, 100vw - 20px); max-width: none; }
.help p { color: var(--foreground); }
.help strong { color: var(--lamp); }
.challenges ol { display: grid; gap: 6px; margin: 16px 0 0; padding: 0; list-style: none; }

.entry {
  display: grid;
  grid-template-columns: 1fr auto;
  gap: 0 10px;
  width: 100%;
  padding: 8px 12px;
  border: 1px solid var(--edge);
  border-radius: 10px;
  text-align: start;
}

.entry:hover { background: var(--earth); }
.entry[aria-current] { border-color: var(--lamp); }
.entry span { color: var(--lamp); }
.entry small { grid-column: 1 / -1; color: var(--faint); }
dialog.workshop { width: min(52rem, 100vw - 20px); max-width: none; }
.bench { display: grid; grid-template-columns: repeat(auto-fit, minmax(min(19rem, 100%), 1fr)); gap: 20px; }
.bench .stage { aspect-ratio: auto; min-height: 11rem; border-radius: 16px; }
.bench form { display: flex; flex-direction: column; gap: 14px; min-height: 23rem; }
.bench .segmented { display: flex; width: 100%; }
.bench .segmented button { flex: 1; }
.setting { position: relative; }
.setting output { position: absolute; top: 0; right: 0; color: var(--lamp); }
.outcome { margin: auto 0 0; color: var(--right); }
.outcome.refused { color: var(--wrong); }

@keyframes appear { from { opacity: 0; } }
@keyframes fill { from { width: 0; } }

@media (prefers-reduced-motion: reduce) {
  .bar div { animation: none; }
}

/* On a narrow screen, the board goes under the title, where nothing that changes can move it. */
@media (max-width: 820px) and (min-height: 501px), (max-width: 560px) {
  .app { grid-template-rows: none; align-content: start; padding: 10px 10px 24px; }
  .masthead { flex-wrap: wrap; gap: 0; }
  h1 { gap: 4px; font-size: min(1.25rem, 4.7vw); }
  main { display: flex; flex-direction: column; gap: 10px; }
  .panel { display: contents; }
  .panel hgroup { order: -1; }
  .stage { aspect-ratio: 3 / 2; }
  .stage.closed { aspect-ratio: 1; width: 100%; max-height: 62dvh; }
}

/* A phone on its side gives the board the whole height, and the rest is scrolled to. */
@media (max-height: 500px) and (min-width: 561px) {
  .app { grid-template-rows: none; gap: 6px; padding: 4px 10px 16px; }
  h1 { font-size: 1.1rem; }
  main { grid-template-columns: minmax(0, 1fr) 16.5rem; gap: 12px; height: calc(100dvh - 3.75rem); }
  main:has(.summary) { height: auto; }
  .panel { gap: 6px; overflow-y: auto; }
}

@media (max-width: 820px), (max-height: 500px) {
  .how-to, .closed .legend { display: none; }
  .panel h2, .summary h2 { font-size: 1.35rem; }
  .question { font-size: 0.95rem; }
  main, .reading { min-height: 0; }
  .tools button { flex-direction: column; gap: 2px; padding-block: 0; font-size: 0.8rem; }
  .closed .hint { inset: 8px 10px auto; max-width: 5.5em; font-size: 0.8rem; }
  .sign, .verdict text { font-size: 22px; }
}

/* The title and its five buttons keep to one row. */
@media (max-width: 920px), (max-height: 500px) {
  .masthead span { position: absolute; clip-path: inset(50%); width: 1px; overflow: hidden; }
  .masthead button { padding-inline: 9px; }
}

@media (max-width: 350px) {
  h1 img { display: none; }
}
