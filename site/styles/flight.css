/* The gauges, the buttons and the prompt that lie over the lake during a shift. */

/* What lies over the lake lets presses through to it, apart from its buttons. */
.hud, .prompts { position: absolute; display: flex; gap: 0.6rem; pointer-events: none; }
.hud { inset: 0.9rem 0.9rem auto; align-items: start; }
.gauges { display: grid; gap: 0.6rem; margin-right: auto; }
.prompts { inset: auto 0.9rem 0.9rem; flex-direction: column; align-items: center; }
.hud button { pointer-events: auto; }

.nest-gauge, .grip { display: grid; gap: 0.35rem 0.7rem; align-items: center; min-width: 17rem; }
.nest-gauge { grid-template-columns: auto 1fr; }
.nest-gauge > p:first-child { grid-column: 1 / -1; }
.grip { grid-template-columns: 1fr auto; }

.bar {
  grid-column: 1 / -1;
  height: 0.4rem;
  border-radius: 1rem;
  background: #ffffff28;
  overflow: hidden;
}
.bar div { height: 100%; background: var(--gold); }

.eggs { display: inline-flex; gap: 0.2em; }
.egg {
  width: 0.95em;
  height: 1.25em;
  border-radius: 50% / 60% 60% 40% 40%;
  background:
    radial-gradient(circle at 35% 40%, #9c5a38 9%, transparent 12%),
    radial-gradient(circle at 66% 68%, #9c5a38 11%, transparent 14%), #f3e6cf;
}
.egg.lost { background: none; border: 1px dashed var(--mist); }

.switches { display: flex; align-items: center; padding: 0.7rem 0.3rem; }
.switches button { color: inherit; }

.coach {
  display: flex;
  flex-wrap: wrap;
  gap: 0 0.8rem;
  align-items: baseline;
  justify-content: center;
  text-align: center;
  font-size: 1rem;
}
.coach strong { font: 700 1.3rem var(--font-heading); }
.coach.urgent { background: #5a1c14e0; }

/* On a phone the gauges fit in the sky above the sitting bird, so like the scene they go by pixels.
   Each has a cell of its own, which no figure can move. "Drop it" is on the side away from the nest. */
@media (max-width: 700px), (max-height: 480px) {
  .hud {
    inset: 4px 4px auto;
    display: grid;
    grid-template: "tally switches" "nest grip" / minmax(0, 1fr) 96px;
    gap: 4px;
    font-size: clamp(11px, 3.4vmin, 13px);
    line-height: 1.15;
  }
  .gauges { display: contents; }
  .hud .panel { min-width: 0; padding: 4px 7px; gap: 3px 6px; border-radius: 8px; }
  .hud :is(dt, small) { font-size: 0.88em; }
  .hud .bar { height: 4px; }
  .hud .needs { justify-content: space-between; gap: 6px; }
  .hud .nest-gauge { grid-area: nest; }
  .hud .tally { grid-area: tally; align-self: stretch; align-items: center; justify-content: space-between; }
  .hud .switches { grid-area: switches; padding: 0; }
  .hud .switches button { flex: 1; min-width: 0; min-height: 40px; }
  .hud .grip { grid-area: grip; grid-template-columns: 1fr; }
  .hud .grip strong { display: block; }
  .hud .grip button { padding: 0 6px; font-size: inherit; }
}

/* A short window. */
@media (max-height: 480px) {
  .prompts { bottom: 0.3rem; }
  .coach { padding-block: 0.2rem; }
}

/* On a phone on its side, the gauges make one row. */
@media (max-height: 480px) and (orientation: landscape) {
  .hud { grid-template: "nest tally grip switches" / minmax(0, 1fr) auto 12.5em 80px; }
  .hud .nest-gauge { max-width: 27em; }
  .hud .tally { align-self: start; min-width: 17em; min-height: 40px; }
  .hud .grip { grid-template-columns: 1fr auto; }
}

/* If that phone is narrow too, the tally is stacked. */
@media (max-height: 480px) and (orientation: landscape) and (max-width: 700px) {
  .hud { grid-template-columns: minmax(0, 1fr) auto 11.3em 68px; gap: 3px; }
  .hud .panel { padding-inline: 5px; }
  .hud .tally { display: block; min-width: 0; }
  .hud .tally div + div { display: flex; justify-content: space-between; align-items: baseline; gap: 4px; }
}
