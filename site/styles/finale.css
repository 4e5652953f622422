/* A day's summary and the season's end, which are both a `.finale`. */

dialog.finale { width: min(38rem, 100vw - 1.2rem); }
.portrait { width: 100%; height: clamp(8rem, 26dvh, 14rem); border-radius: 0.6rem; }

.fortunes { display: grid; gap: 0.25rem; padding: 0; list-style: none; }
.fortunes:empty { display: none; }
.fortunes li { margin: 0; padding-left: 3.4rem; text-indent: -3.4rem; }
.fortunes strong { display: inline-block; width: 3.1rem; text-indent: 0; color: var(--gold); }
.fortunes .weak { --gold: var(--alarm); }
.fortunes .lost { --gold: var(--mist); color: var(--mist); }

/* The columns of the catches go by their words, so that they fit a phone. */
.finale table { table-layout: auto; width: 100%; min-width: 0; }
.finale tr, .finale th { --row-background: var(--night); background: var(--night); }
.finale td, .finale th { width: auto; height: auto; padding-block: 0.35rem; white-space: normal; }
.finale :is(td, th):not(:first-child) { padding-left: 0; }

/* A long list of catches scrolls under the way on. The shadow covers the dialog's padding. */
dialog.finale footer {
  position: sticky;
  bottom: 0;
  z-index: 5;
  padding-top: 0.4rem;
  background: var(--night);
  box-shadow: 0 2rem 0 var(--night);
}
.finale .tally { margin-right: auto; }
.ending .tally { flex-wrap: wrap; row-gap: 0.4rem; }

/* A narrow window. */
@media (max-width: 700px) {
  .finale .tally { flex: 1; column-gap: 0.8rem; justify-content: space-between; }
}

/* A short window has no room for a footer that stays in sight. */
@media (max-height: 480px) {
  dialog.finale footer { position: static; }
}
