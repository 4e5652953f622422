/* The title and the pause, which both say how to play. */

.title { position: absolute; top: 6vh; right: 4vw; width: min(31rem, 100vw - 1.8rem); }
.title .panel {
  display: grid;
  gap: 1.1rem;
  padding: 1.5rem 1.7rem;
  max-height: 90dvh;
  overflow: auto;
  background: #0e1e2ce8;
}
.title h1 { font: 700 clamp(2rem, 6vw, 3.1rem) / 1 var(--font-heading); }
.title .row { --gap: 1.1rem; }
#whereabouts { flex-basis: 100%; margin-bottom: -0.6rem; font-size: 1rem; }
.title h1 + p { font-size: 1.05rem; }

.steps {
  display: grid;
  grid-template-columns: repeat(4, 1fr);
  gap: 0.8rem;
  margin: 0;
  padding: 0;
  list-style: none;
  font-size: 0.85rem;
  color: var(--mist);
}
.steps li { margin: 0; padding-top: 0.4rem; border-top: 2px solid #ffd16660; }
.steps strong { display: block; font: 700 1.15rem var(--font-heading); color: var(--gold); }

dialog.pause { width: min(34rem, 100vw - 1.2rem); }
.tips { padding-left: 1.1rem; }
.assist { margin-right: auto; }

/* A narrow window. */
@media (max-width: 700px) {
  .title { top: 0.9rem; right: 0.9rem; }
  .title .panel { gap: 0.7rem; padding: 1rem 1.2rem; }
  .title .steps { position: fixed; inset: auto 0.9rem 1.2rem; }
}

/* A short window. */
@media (max-height: 480px) {
  .title { top: 0.9rem; }
  .title .panel { gap: 0.6rem; padding: 1rem 1.2rem; }
}
