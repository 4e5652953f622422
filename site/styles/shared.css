/* What several screens use. Their own sheets come after this one, and can override it. */

:root {
  --font-heading: "Iowan Old Style", "Palatino Linotype", Palatino, Georgia, serif;
  --gold: #ffd166;
  --alarm: #ff8f73;
  --night: #0e1e2c;
  --mist: #b9ccd6;
}

main {
  position: fixed;
  inset: 0;
  overflow: hidden;
  color: #f7f3e8;
  background: var(--night);
  user-select: none;
}
p, dl, dd, h1, h2 { margin: 0; }

.lake { display: block; width: 100%; height: 100%; touch-action: none; cursor: crosshair; }

.panel {
  padding: 0.55rem 0.95rem;
  border-radius: 0.8rem;
  background: #0e1e2cb8;
  font-variant-numeric: tabular-nums;
}
.panel strong { color: var(--gold); }
.panel.urgent { --gold: var(--alarm); }

.needs { grid-column: 1 / -1; display: flex; gap: 1rem; margin: 0; padding: 0; list-style: none; }
.needs li { display: grid; align-content: end; margin: 0; }
.needs small { font-size: 0.75rem; color: var(--mist); }
.needs .weak small { color: var(--alarm); }
.needs li strong { color: #f7f3e8; white-space: nowrap; }
.needs .fed strong { color: #9be3a8; }

.tally { display: flex; gap: 1.3rem; white-space: nowrap; }
dt { font-size: 0.75rem; color: var(--mist); }
dd { font-weight: 600; }

.eyebrow { color: var(--gold); font-size: 0.85rem; letter-spacing: 0.03em; }

/* The changeover, the pause, the summaries and the season's end share this frame. */
dialog.report {
  width: min(62rem, 100vw - 1.2rem);
  max-width: none;
  max-height: calc(100dvh - 1.2rem);
  display: grid;
  grid-template-columns: minmax(0, 1fr);
  grid-auto-rows: max-content;
  gap: 0.8rem;
  border: 1px solid #ffffff20;
  border-radius: 1rem;
  background: var(--night);
  color: inherit;
}
dialog.report > * { margin-block: 0; }
dialog::backdrop { background: #08121c60; backdrop-filter: none; }

.report h2 { font: 700 clamp(1.3rem, 4vw, 1.9rem) / 1.2 var(--font-heading); outline: none; }
.report footer {
  display: flex;
  flex-wrap: wrap;
  gap: 0.6rem 1rem;
  align-items: center;
  justify-content: end;
}
.report footer p { flex: 1 1 11rem; color: var(--mist); }

/* A short window has little height to spare. */
@media (max-height: 480px) {
  :root { font-size: 13px; --font-size: 12px; }
  dialog.report { padding: 1rem 1.3rem; }
}
