/* The changeover: its side view, the findings beside that, and the sharing below them. */

.study {
  display: grid;
  grid-template-columns: minmax(0, 1fr) 17rem;
  gap: 0.8rem 1.3rem;
  padding: 0;
}

/* The side view leaves room for the rest of the dialog, which on a feeding day has the sharing too. */
.changeover { --rest-height: 17rem; }
.changeover.feeding { --rest-height: 20.5rem; }
.side-view { width: 100%; height: clamp(13rem, 100dvh - var(--rest-height), 28rem); border-radius: 0.6rem; }

.findings { display: flex; flex-direction: column; gap: 0.5rem; }
.findings ol { margin: 0; padding-left: 1.6rem; font: 700 1.15rem var(--font-heading); }
.findings h3 { margin: 0; font: 700 1.4rem var(--font-heading); color: var(--gold); }
.findings dl {
  display: grid;
  grid-template-columns: 1fr 1fr;
  gap: 0.7rem;
  padding-top: 0.7rem;
  border-top: 1px solid #ffffff20;
}

.legend { margin: auto 0 0; padding: 0; list-style: none; font-size: 0.8rem; color: var(--mist); }
.legend li::before {
  content: "";
  display: inline-block;
  width: 1.6rem;
  margin-right: 0.6rem;
  vertical-align: middle;
  border-top: 2px solid #c98f2c;
}
.legend .path::before { border-top: 3px solid #e0563e; }
.legend .guess::before { border-top-style: dashed; }
.legend .ring::before {
  height: 0.8rem;
  border: 0;
  background:
    radial-gradient(circle, #0000 45%, var(--mist) 50% 68%, #0000 73%) left / 0.8rem 0.8rem no-repeat,
    radial-gradient(circle, var(--mist) 35%, #0000 45%) left / 0.27rem 0.27rem repeat-x content-box;
  box-sizing: border-box;
  padding-left: 0.8rem;
}

.sharing { flex: 1 1 100%; display: flex; flex-wrap: wrap; gap: 0.4rem 1.3rem; align-items: center; }
.sharing label { flex: 1 1 14rem; gap: 0.1rem; margin: 0; font-variant-numeric: tabular-nums; }
.sharing label strong { color: var(--gold); }
.sharing input { width: 100%; }
.sharing .needs { flex: 0 1 17rem; }

/* On a phone, only a changeover's findings scroll, and its picture takes what room there is. */
@media (max-width: 700px), (max-height: 480px) {
  dialog.changeover {
    height: min(100dvh - 1.2rem, 50rem);
    grid-template-rows: auto auto minmax(0, 1fr) auto;
    gap: 0.4rem;
    padding: 0.7rem 0.9rem;
  }
  .changeover .eyebrow { max-height: 2.5lh; overflow-y: auto; }
  .changeover h2 { font-size: 1.15rem; }
  .changeover [role=tab] { min-height: 40px; padding-block: 0; }
  .study { grid-template-columns: minmax(0, 1fr); gap: 0.4rem 1rem; overflow-y: auto; container-type: size; }
  .findings { padding-bottom: 0.3rem; }

  /* The verdict shows below the picture, as a hint that there's more. */
  .side-view { height: min(16rem, 100cqh - 3.3rem); }
  .changeover footer { gap: 0.3rem 1rem; padding-top: 0.4rem; border-top: 1px solid #ffffff20; }
  .changeover footer p { flex-basis: 8rem; font-size: max(0.8rem, 11px); line-height: 1.2; }
  .sharing { row-gap: 0; }
  .sharing input { height: 32px; min-height: 0; }
  .sharing .needs { flex: 1 1 auto; justify-content: space-between; gap: 0.5rem; line-height: 1.25; }
}

/* On a phone on its side, the tabs are beside the heading, and the findings beside the picture. */
@media (max-height: 480px) and (orientation: landscape) {
  dialog.changeover { grid-template: auto minmax(0, 1fr) auto / repeat(2, minmax(0, 1fr)); column-gap: 1rem; }
  .changeover :is(.study, footer) { grid-column: 1 / -1; }
  .changeover .eyebrow { max-height: 1.5lh; }
  .changeover [role=tablist] { align-self: end; }
  .study { grid-template-columns: minmax(0, 1fr) 17rem; }
  .side-view { position: sticky; top: 0; height: 100cqh; }
  .changeover footer, .sharing { flex-wrap: nowrap; }
  .changeover footer p { flex-basis: 9rem; }
  .sharing { flex: 2 0 24rem; column-gap: 1rem; }
  .sharing label { flex: 1 0 12.5rem; }
  .changeover footer button { flex: none; }
}
