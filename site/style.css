@import "stet/look";
@palette { color: #f59a23; gray: warm }

:root {
  --radius: 12px;
  --font-heading: "Iowan Old Style", "Palatino Linotype", Palatino, Georgia, serif;
  --paper: #f6f0dd;
  --faded: #c3cdb4;
  --dodder: #ffab3d;
}

html, body { margin: 0; height: 100%; overflow: hidden; background: #10241a; }
canvas { position: fixed; inset: 0; width: 100%; height: 100%; touch-action: none; cursor: crosshair; }

.panel {
  color: var(--paper);
  background: rgb(11 27 21 / 0.82);
  border-radius: 14px;
  box-shadow: inset 0 0 0 1px rgb(246 240 221 / 0.12), 0 4px 18px rgb(0 0 0 / 0.2);
}

.panel p { margin: 0; }
.notice { position: fixed; inset: 40% auto auto 50%; translate: -50%; padding: 1rem 1.5rem; }
.toasts { --toasts-inset: auto 1rem 6rem auto; }

/* The toolbar */

main > footer {
  position: fixed;
  inset: auto 8px 12px;
  display: flex;
  flex-wrap: wrap;
  justify-content: center;
  gap: 6px 10px;
  pointer-events: none;
  user-select: none;
}

.tools { display: flex; gap: 2px; padding: 4px; pointer-events: auto; }

.tools button, .seedlings {
  position: relative;
  display: grid;
  place-items: center;
  min-width: 58px;
  padding: 6px 8px 3px;
  border-radius: 10px;
  font-size: 0.75rem;
}

.tools button:hover { background: rgb(246 240 221 / 0.1); }
.tools button[aria-pressed="true"] { background: rgb(255 171 61 / 0.2); box-shadow: inset 0 0 0 1.5px var(--dodder); }
.tools svg { width: 22px; height: 22px; }
.tools button .left { position: absolute; inset: 1px 5px auto auto; font-size: 0.7rem; }
.left { color: var(--dodder); font-variant-numeric: tabular-nums; }
.seedlings { color: var(--faded); }
.seedlings .left { font-size: 1.15rem; line-height: 22px; }

.kind-clover { color: #ff86ac; }
.kind-thyme { color: #c792ff; }
.kind-nettle { color: #96dd7c; }
.kind-daisy { color: #fff6c4; }
.kind-cornflower { color: #79a9ff; }

@media (max-width: 900px), (max-height: 560px) {
  main > footer { bottom: 6px; gap: 4px 6px; }
  .tools { padding: 2px; }
  .tools button, .seedlings { min-width: 46px; padding: 4px 4px 1px; font-size: 0.65rem; }
  .tools svg { width: 18px; height: 18px; }
  .seedlings .left { font-size: 1rem; line-height: 18px; }
}
