@import "stet/look";
@palette { color: #f59a23; gray: warm }

:root {
  --radius: 12px;
  --font-heading: "Iowan Old Style", "Palatino Linotype", Palatino, Georgia, serif;
  --paper: #f6f0dd;
  --faded: #c3cdb4;
  --dodder: #ffab3d;
}

html, body { margin: 0; height: 100%; overflow: hidden; background: #10241a; }
canvas { position: fixed; inset: 0; width: 100%; height: 100%; touch-action: none; cursor: crosshair; }

.panel {
  color: var(--paper);
  background: rgb(11 27 21 / 0.82);
  border-radius: 14px;
  box-shadow: inset 0 0 0 1px rgb(246 240 221 / 0.12), 0 4px 18px rgb(0 0 0 / 0.2);
}

.panel p { margin: 0; }
.notice { position: fixed; inset: 40% auto auto 50%; translate: -50%; padding: 1rem 1.5rem; }

/* The latest refusal's message. It sits just above the toolbar or the result, however tall those
   are, and lets the pointer through. A browser with no anchors leaves room for the tallest. */

main > footer, .outcome { anchor-name: --buttons; }
.toasts { --toasts-inset: auto 8px 10rem auto; }
@supports (anchor-name: --buttons) {
  .toasts { --toasts-inset: auto 8px anchor(--buttons top, 0px) auto; }
}

.toasts, .toast { pointer-events: none; }
.toasts { width: auto; max-width: calc(100vw - 16px); padding: 0 0 3px; }
.toast { margin: 0; padding: 3px 10px; min-height: 0; font-size: 0.82rem; line-height: 1.35; animation: appear 0.15s; }

/* The newest comes first. The list moves into an open dialog, which has buttons of its own. */
.toast + .toast, .toast button, dialog .toast { display: none; }

/* The panels along the top, which let the pointer through to the meadow */

main > header {
  position: fixed;
  inset: 10px 12px auto;
  display: flex;
  align-items: start;
  justify-content: space-between;
  gap: 10px;
  font-size: 0.82rem;
  line-height: 1.35;
  pointer-events: none;
}

main > header > .panel { margin: 0; padding: 9px 14px 10px; }
.heading { width: 22rem; }
.heading h1 { margin: 0 0 2px; font-size: 1.3rem; font-weight: 600; color: var(--dodder); }
.heading small { letter-spacing: 0; margin-left: 0.7em; font: 0.75rem var(--font-sans); color: var(--faded); }
.heading .advice { font-size: inherit; color: var(--paper); }
.heading.alarm { box-shadow: inset 0 0 0 2px #f2695c; }

.tally { display: grid; grid-template-columns: auto 1fr 4.3em; align-items: center; gap: 3px 10px; width: 22rem; flex: none; }
.tally b { font-variant-numeric: tabular-nums; color: var(--paper); }
.figure { text-align: right; }
.ledger { grid-column: 1 / -1; color: var(--faded); white-space: nowrap; }
.gauge { height: 7px; border-radius: 4px; overflow: hidden; background: rgb(246 240 221 / 0.16); }
.gauge i { display: block; height: 100%; background: var(--dodder); }
.gauge.harm i { background: #f2695c; }

/* Both gauges are empty while the vine sleeps, so its button lies over them. It takes no room of
   its own, or the meadow would jump when it went. */
.tally { position: relative; }
.tally .wake { position: absolute; grid-area: 1 / 2 / 3 / 3; inset: 0; height: auto; min-height: 0; padding: 0; font-size: 1.1em; pointer-events: auto; }

.note { position: absolute; top: 0; left: 50%; translate: -50%; width: 27rem; padding: inherit; }
.note h3, .guide h3 { margin: 0 0 2px; font: 600 1.05rem var(--font-heading); }
.note i, .guide i { font-size: 0.85em; font-weight: 400; color: var(--faded); }
.lore { color: var(--faded); }

/* How it ended, which takes the toolbar's place */

.outcome {
  position: fixed;
  inset: auto 12px 12px;
  display: flex;
  flex-wrap: wrap;
  align-items: center;
  justify-content: center;
  gap: 6px 20px;
  width: fit-content;
  margin: 0 auto;
  padding: 10px 18px;
  animation: appear 1s;
}

.outcome h2 { margin: 0; }
.outcome h2, .guide h2 { font: 600 1.3rem var(--font-heading); color: var(--dodder); }
.stars svg { width: 26px; height: 26px; margin: 0 2px; color: var(--faded); }
.stars .earned { color: var(--dodder); fill: var(--dodder); }
@keyframes appear { from { opacity: 0; } }

/* The field guide */

.guide { width: 44rem; color: var(--paper); background: #10241a; }
.guide h2 { outline: none; }
.guide ul { padding-left: 1.2em; }
.hosts { display: grid; grid-template-columns: repeat(auto-fit, minmax(12rem, 1fr)); gap: 10px 18px; }
.hosts p { margin: 0; color: var(--faded); }
.hosts i { display: block; }
.entries { display: grid; grid-template-columns: repeat(auto-fit, minmax(13rem, 1fr)); gap: 10px 18px; }
.entries p { margin: 0 0 0.4em; }

/* The toolbar */

main > footer {
  position: fixed;
  inset: auto 8px 12px;
  display: flex;
  flex-wrap: wrap;
  justify-content: center;
  gap: 6px 10px;
  pointer-events: none;
  user-select: none;
}

.tools { display: flex; gap: 2px; padding: 4px; pointer-events: auto; }

.tools button, .seedlings {
  position: relative;
  display: grid;
  place-items: center;
  min-width: 58px;
  padding: 6px 8px 3px;
  border-radius: 10px;
  font-size: 0.75rem;
}

.tools button:hover { background: rgb(246 240 221 / 0.1); }
.tools button[aria-pressed="true"] { background: rgb(255 171 61 / 0.2); box-shadow: inset 0 0 0 1.5px var(--dodder); }
.tools svg { width: 22px; height: 22px; }
.tools button .left { position: absolute; inset: 1px 5px auto auto; font-size: 0.7rem; }
.left { color: var(--dodder); font-variant-numeric: tabular-nums; }
.seedlings { color: var(--faded); }
.seedlings .left { font-size: 1.15rem; line-height: 22px; }

.kind-clover { color: #ff86ac; }
.kind-thyme { color: #c792ff; }
.kind-nettle { color: #96dd7c; }
.kind-daisy { color: #fff6c4; }
.kind-cornflower { color: #79a9ff; }
.kind-tussock { color: #cfe3c8; }
.kind-orchid { color: #ffb8f2; }

/* With no room for a third panel, the note takes the advice's place. The meadow is fitted below the
   header, so they have the same height whatever they say, or it would jump. */
@media (width < 75rem), (max-height: 560px) {
  .advice, .note { height: calc(var(--lines, 3) * 1lh); overflow: hidden; }
  .advice:has(+ .note) { display: none; }
  .note { position: static; translate: none; width: auto; padding: 0; border-radius: 0; background: none; box-shadow: none; }
  .note > * { display: inline; }
  .note h3 { margin-right: 0.3em; font: inherit; font-weight: 600; }
  .note i { font-size: inherit; }
}

@media (max-width: 900px), (max-height: 560px) {
  main > footer { bottom: 6px; gap: 4px 6px; }
  .tools { padding: 2px; }
  .tools button .left { right: 1px; font-size: 0.6rem; }
  .tools button, .seedlings { min-width: 44px; padding: 4px 4px 1px; font-size: 0.65rem; }
  .tray { gap: 0; }
  .tray button, .seedlings { min-width: 40px; padding-inline: 2px; }
  .tools svg { width: 18px; height: 18px; }
  .seedlings .left { font-size: 1rem; line-height: 18px; }
}

@media (max-width: 740px), (max-height: 560px) {
  main > header { inset: 6px 6px auto; font-size: 0.72rem; }
  main > header > .panel { padding: 5px 10px 6px; }
  .heading h1 { font-size: 1rem; }
  .toast { font-size: 0.72rem; }
  .tally { row-gap: 0; width: 19rem; }
}

@media (max-width: 666px) and (orientation: landscape) {
  .heading { --lines: 4; }
  .tally { max-width: 52%; }
  .ledger { white-space: normal; }
}

@media (max-width: 700px) and (orientation: portrait) {
  main > header { flex-direction: column; gap: 0; }
  main > header > .panel { width: 100%; }
  .heading { border-radius: 14px 14px 0 0; box-shadow: none; }
  .tally { border-radius: 0 0 14px 14px; box-shadow: none; }
  .tray { order: 1; }
}
