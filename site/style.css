@import "stet/look";

@palette { color: #f2b441; gray: cool }

:root {
  --font-heading: "Iowan Old Style", "Palatino Linotype", Palatino, Georgia, serif;
  --gold: #ffd166;
  --alarm: #ff8f73;
  --night: #0e1e2c;
  --mist: #b9ccd6;
}

main {
  position: fixed;
  inset: 0;
  overflow: hidden;
  color: #f7f3e8;
  background: var(--night);
  user-select: none;
}
p, dl, dd, h1, h2 { margin: 0; }

.lake { display: block; width: 100%; height: 100%; touch-action: none; cursor: crosshair; }

/* What lies over the lake lets presses through to it, apart from its buttons. */
.hud, .prompts { position: absolute; display: flex; gap: 0.6rem; pointer-events: none; }
.hud { inset: 0.9rem 0.9rem auto; align-items: start; }
.gauges { display: grid; gap: 0.6rem; margin-right: auto; }
.prompts { inset: auto 0.9rem 0.9rem; flex-direction: column; align-items: center; }
.hud button { pointer-events: auto; }

.panel {
  padding: 0.55rem 0.95rem;
  border-radius: 0.8rem;
  background: #0e1e2cb8;
  font-variant-numeric: tabular-nums;
}
.panel strong { color: var(--gold); }
.panel.urgent { --gold: var(--alarm); }

.nest-gauge, .grip { display: grid; gap: 0.35rem 0.7rem; align-items: center; min-width: 17rem; }
.nest-gauge { grid-template-columns: auto 1fr; }
.grip { grid-template-columns: 1fr auto; }

.bar {
  grid-column: 1 / -1;
  height: 0.4rem;
  border-radius: 1rem;
  background: #ffffff28;
  overflow: hidden;
}
.bar div { height: 100%; background: var(--gold); }

.eggs { display: inline-flex; gap: 0.2em; }
.egg {
  width: 0.95em;
  height: 1.25em;
  border-radius: 50% / 60% 60% 40% 40%;
  background:
    radial-gradient(circle at 35% 40%, #9c5a38 9%, transparent 12%),
    radial-gradient(circle at 66% 68%, #9c5a38 11%, transparent 14%), #f3e6cf;
}
.egg.lost { background: none; border: 1px dashed var(--mist); }

.nest-gauge > p:first-child { grid-column: 1 / -1; }

.needs { grid-column: 1 / -1; display: flex; gap: 1rem; margin: 0; padding: 0; list-style: none; }
.needs li { display: grid; align-content: end; margin: 0; }
.needs small { font-size: 0.75rem; color: var(--mist); }
.needs .weak small { color: var(--alarm); }
.needs li strong { color: #f7f3e8; white-space: nowrap; }
.needs .fed strong { color: #9be3a8; }

.tally { display: flex; gap: 1.3rem; white-space: nowrap; }
dt { font-size: 0.75rem; color: var(--mist); }
dd { font-weight: 600; }

.coach {
  display: flex;
  flex-wrap: wrap;
  gap: 0 0.8rem;
  align-items: baseline;
  justify-content: center;
  text-align: center;
  font-size: 1rem;
}
.coach strong { font: 700 1.3rem var(--font-heading); }
.coach.urgent { background: #5a1c14e0; }

/* On a phone the gauges fit in the sky above the sitting bird, so like the scene they go by pixels.
   Each has a cell of its own, which no figure can move. "Drop it" is on the side away from the nest. */
@media (max-width: 700px), (max-height: 480px) {
  .hud {
    inset: 4px 4px auto;
    display: grid;
    grid-template: "tally switches" "nest grip" / minmax(0, 1fr) 96px;
    gap: 4px;
    font-size: clamp(11px, 3.4vmin, 13px);
    line-height: 1.15;
  }
  .gauges { display: contents; }
  .hud .panel { min-width: 0; padding: 4px 7px; gap: 3px 6px; border-radius: 8px; }
  .hud :is(dt, small) { font-size: 0.88em; }
  .hud .bar { height: 4px; }
  .hud .needs { justify-content: space-between; gap: 6px; }
  .hud .nest-gauge { grid-area: nest; }
  .hud .tally { grid-area: tally; align-self: stretch; align-items: center; justify-content: space-between; }
  .hud .switches { grid-area: switches; padding: 0; }
  .hud .switches button { flex: 1; min-width: 0; min-height: 40px; }
  .hud .grip { grid-area: grip; grid-template-columns: 1fr; }
  .hud .grip strong { display: block; }
  .hud .grip button { padding: 0 6px; font-size: inherit; }
}

@media (max-height: 480px) and (orientation: landscape) {
  .hud { grid-template: "nest tally grip switches" / minmax(0, 1fr) auto 12.5em 80px; }
  .hud .nest-gauge { max-width: 27em; }
  .hud .tally { align-self: start; min-width: 17em; min-height: 40px; }
  .hud .grip { grid-template-columns: 1fr auto; }
}

@media (max-height: 480px) and (orientation: landscape) and (max-width: 700px) {
  .hud { grid-template-columns: minmax(0, 1fr) auto 11.3em 68px; gap: 3px; }
  .hud .panel { padding-inline: 5px; }
  .hud .tally { display: block; min-width: 0; }
  .hud .tally div + div { display: flex; justify-content: space-between; align-items: baseline; gap: 4px; }
}

/* The changeover, the pause, the summaries and the season's end share this frame. */
dialog.report {
  width: min(62rem, 100vw - 1.2rem);
  max-width: none;
  max-height: calc(100dvh - 1.2rem);
  display: grid;
  grid-template-columns: minmax(0, 1fr);
  grid-auto-rows: max-content;
  gap: 0.8rem;
  border: 1px solid #ffffff20;
  border-radius: 1rem;
  background: var(--night);
  color: inherit;
}
dialog.report > * { margin-block: 0; }
dialog::backdrop { background: #08121c60; backdrop-filter: none; }

.report h2 { font: 700 clamp(1.3rem, 4vw, 1.9rem) / 1.2 var(--font-heading); outline: none; }
.report footer {
  display: flex;
  flex-wrap: wrap;
  gap: 0.6rem 1rem;
  align-items: center;
  justify-content: end;
}
.report footer p { flex: 1 1 11rem; color: var(--mist); }
.eyebrow { color: var(--gold); font-size: 0.85rem; letter-spacing: 0.03em; }

.sharing { flex: 1 1 100%; display: flex; flex-wrap: wrap; gap: 0.4rem 1.3rem; align-items: center; }
.sharing label { flex: 1 1 14rem; gap: 0.1rem; margin: 0; font-variant-numeric: tabular-nums; }
.sharing label strong { color: var(--gold); }
.sharing input { width: 100%; }
.sharing .needs { flex: 0 1 17rem; }

.study {
  display: grid;
  grid-template-columns: minmax(0, 1fr) 17rem;
  gap: 0.8rem 1.3rem;
  padding: 0;
}
.side-view { width: 100%; height: clamp(13rem, 100dvh - 17rem, 28rem); border-radius: 0.6rem; }


/* On a feeding day, the side view leaves room for the sharing below it. */
@media (min-width: 701px) and (min-height: 481px) {
  .feeding .side-view { height: clamp(13rem, 100dvh - 20.5rem, 28rem); }
}

.findings { display: flex; flex-direction: column; gap: 0.5rem; }
.findings ol { margin: 0; padding-left: 1.6rem; font: 700 1.15rem var(--font-heading); }
.findings h3 { margin: 0; font: 700 1.4rem var(--font-heading); color: var(--gold); }
.findings dl {
  display: grid;
  grid-template-columns: 1fr 1fr;
  gap: 0.7rem;
  padding-top: 0.7rem;
  border-top: 1px solid #ffffff20;
}

.legend { margin: auto 0 0; padding: 0; list-style: none; font-size: 0.8rem; color: var(--mist); }
.legend li::before {
  content: "";
  display: inline-block;
  width: 1.6rem;
  margin-right: 0.6rem;
  vertical-align: middle;
  border-top: 2px solid #c98f2c;
}
.legend .path::before { border-top: 3px solid #e0563e; }
.legend .guess::before { border-top-style: dashed; }
.legend .ring::before {
  height: 0.8rem;
  border: 0;
  background:
    radial-gradient(circle, #0000 45%, var(--mist) 50% 68%, #0000 73%) left / 0.8rem 0.8rem no-repeat,
    radial-gradient(circle, var(--mist) 35%, #0000 45%) left / 0.27rem 0.27rem repeat-x content-box;
  box-sizing: border-box;
  padding-left: 0.8rem;
}

.title { position: absolute; top: 6vh; right: 4vw; width: min(31rem, 100vw - 1.8rem); }
.title .panel {
  display: grid;
  gap: 1.1rem;
  padding: 1.5rem 1.7rem;
  max-height: 90dvh;
  overflow: auto;
  background: #0e1e2ce8;
}
.title h1 { font: 700 clamp(2rem, 6vw, 3.1rem) / 1 var(--font-heading); }
.title .row { --gap: 1.1rem; }
#whereabouts { flex-basis: 100%; margin-bottom: -0.6rem; font-size: 1rem; }
.title h1 + p { font-size: 1.05rem; }

.steps {
  display: grid;
  grid-template-columns: repeat(4, 1fr);
  gap: 0.8rem;
  margin: 0;
  padding: 0;
  list-style: none;
  font-size: 0.85rem;
  color: var(--mist);
}
.steps li { margin: 0; padding-top: 0.4rem; border-top: 2px solid #ffd16660; }
.steps strong { display: block; font: 700 1.15rem var(--font-heading); color: var(--gold); }

dialog.pause { width: min(34rem, 100vw - 1.2rem); }
.tips { padding-left: 1.1rem; }
.assist { margin-right: auto; }
.switches button { color: inherit; }
.switches { display: flex; align-items: center; padding: 0.7rem 0.3rem; }

@media (max-width: 700px) {
  .title { top: 0.9rem; right: 0.9rem; }
  .title .panel { gap: 0.7rem; padding: 1rem 1.2rem; }
  .title .steps { position: fixed; inset: auto 0.9rem 1.2rem; }
}

dialog.finale { width: min(38rem, 100vw - 1.2rem); }
.finale tr, .finale th { --row-background: var(--night); background: var(--night); }
.finale table { table-layout: auto; width: 100% !important; min-width: 0 !important; }
.finale col { width: auto !important; }
.finale td, .finale th { width: auto; height: auto; padding-block: 0.35rem; white-space: normal; }
.finale :is(td, th):not(:first-child) { padding-left: 0; }

/* A long list of catches scrolls under the way on. The shadow covers the dialog's padding. */
dialog.finale footer {
  position: sticky;
  bottom: 0;
  z-index: 5;
  padding-top: 0.4rem;
  background: var(--night);
  box-shadow: 0 2rem 0 var(--night);
}
.finale .tally { margin-right: auto; }

@media (max-width: 700px) {
  .finale .tally { flex: 1; gap: 0.8rem; justify-content: space-between; }
}

.fortunes { display: grid; gap: 0.25rem; padding: 0; list-style: none; }
.fortunes:empty { display: none; }
.fortunes li { margin: 0; padding-left: 3.4rem; text-indent: -3.4rem; }
.fortunes strong { display: inline-block; width: 3.1rem; text-indent: 0; color: var(--gold); }
.fortunes .weak { --gold: var(--alarm); }
.fortunes .lost { --gold: var(--mist); color: var(--mist); }
.ending .tally { flex-wrap: wrap; row-gap: 0.4rem; }
.portrait { width: 100%; height: clamp(8rem, 26dvh, 14rem); border-radius: 0.6rem; }

/* A phone on its side has little height to spare. */
@media (max-height: 480px) {
  :root { font-size: 13px; --font-size: 12px; }
  .title { top: 0.9rem; }
  .title .panel { gap: 0.6rem; padding: 1rem 1.2rem; }
  .prompts { bottom: 0.3rem; }
  .coach { padding-block: 0.2rem; }
  dialog.report { padding: 1rem 1.3rem; }
  dialog.finale footer { position: static; }
}

/* On a phone, only a changeover's findings scroll, and its picture takes what room there is. */
@media (max-width: 700px), (max-height: 480px) {
  dialog.changeover {
    height: min(100dvh - 1.2rem, 50rem);
    grid-template-rows: auto auto minmax(0, 1fr) auto;
    gap: 0.4rem;
    padding: 0.7rem 0.9rem;
  }
  .changeover .eyebrow { max-height: 2.5lh; overflow-y: auto; }
  .changeover h2 { font-size: 1.15rem; }
  .changeover [role=tab] { min-height: 40px; padding-block: 0; }
  .study { grid-template-columns: minmax(0, 1fr); gap: 0.4rem 1rem; overflow-y: auto; container-type: size; }
  .findings { padding-bottom: 0.3rem; }

  /* The verdict shows below the picture, as a hint that there's more. */
  .side-view { height: min(16rem, 100cqh - 3.3rem); }
  .changeover footer { gap: 0.3rem 1rem; padding-top: 0.4rem; border-top: 1px solid #ffffff20; }
  .changeover footer p { flex-basis: 8rem; font-size: max(0.8rem, 11px); line-height: 1.2; }
  .sharing { row-gap: 0; }
  .sharing input { height: 32px; min-height: 0; }
  .sharing .needs { flex: 1 1 auto; justify-content: space-between; gap: 0.5rem; line-height: 1.25; }
}

@media (max-height: 480px) and (orientation: landscape) {
  dialog.changeover { grid-template: auto minmax(0, 1fr) auto / repeat(2, minmax(0, 1fr)); column-gap: 1rem; }
  .changeover :is(.study, footer) { grid-column: 1 / -1; }
  .changeover .eyebrow { max-height: 1.5lh; }
  .changeover [role=tablist] { align-self: end; }
  .study { grid-template-columns: minmax(0, 1fr) 17rem; }
  .side-view { position: sticky; top: 0; height: 100cqh; }
  .changeover footer, .sharing { flex-wrap: nowrap; }
  .changeover footer p { flex-basis: 9rem; }
  .sharing { flex: 2 0 24rem; column-gap: 1rem; }
  .sharing label { flex: 1 0 12.5rem; }
  .changeover footer button { flex: none; }
}
