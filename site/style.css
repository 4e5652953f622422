@import "stet/look";

@palette { color: #f2b441; gray: cool }

:root {
  --font-heading: "Iowan Old Style", "Palatino Linotype", Palatino, Georgia, serif;
  --gold: #ffd166;
  --alarm: #ff8f73;
  --night: #0e1e2c;
  --mist: #b9ccd6;
}

main { position: fixed; inset: 0; overflow: hidden; color: #f7f3e8; background: var(--night); user-select: none; }
p, dl, dd, h1, h2 { margin: 0; }

.lake { display: block; width: 100%; height: 100%; touch-action: none; cursor: crosshair; }

/* What lies over the lake lets presses through to it, apart from its buttons. */
.hud, .prompts { position: absolute; display: flex; gap: 0.6rem; pointer-events: none; }
.hud { inset: 0.9rem 0.9rem auto; align-items: stretch; }
.prompts { inset: auto 0.9rem 0.9rem; flex-direction: column; align-items: center; }
.hud button, .prompts button { pointer-events: auto; }

.panel { padding: 0.55rem 0.95rem; border-radius: 0.8rem; background: #0e1e2cb8; font-variant-numeric: tabular-nums; }
.panel strong { color: var(--gold); }
.panel.urgent { --gold: var(--alarm); }

.nest-gauge, .grip { display: grid; gap: 0.35rem 0.7rem; align-items: center; min-width: 17rem; }
.nest-gauge { grid-template-columns: auto 1fr; margin-right: auto; }
.grip { grid-template-columns: 1fr auto; }

.bar { grid-column: 1 / -1; height: 0.4rem; border-radius: 1rem; background: #ffffff28; overflow: hidden; }
.bar div { height: 100%; background: var(--gold); }

.eggs { display: inline-flex; gap: 0.2em; }
.egg {
  width: 0.95em;
  height: 1.25em;
  border-radius: 50% / 60% 60% 40% 40%;
  background:
    radial-gradient(circle at 35% 40%, #9c5a38 9%, transparent 12%),
    radial-gradient(circle at 66% 68%, #9c5a38 11%, transparent 14%), #f3e6cf;
}
.egg.lost { background: none; border: 1px dashed var(--mist); }

.tally { display: flex; gap: 1.3rem; white-space: nowrap; }
dt { font-size: 0.75rem; color: var(--mist); }
dd { font-weight: 600; }

.coach { display: flex; flex-wrap: wrap; gap: 0 0.8rem; align-items: baseline; justify-content: center; text-align: center; font-size: 1rem; }
.coach strong { font: 700 1.3rem var(--font-heading); }
.coach.urgent { background: #5a1c14e0; }

@media (max-width: 700px) {
  .hud { flex-wrap: wrap; }
  .nest-gauge { width: 100%; }
  .tally { flex: 1; gap: 0.8rem; justify-content: space-between; }
}
