section {
  container-type: inline-size;
  display: grid;
  grid-template: auto 1fr auto / minmax(0, 1fr);
  gap: 0.375rem;
  padding: 0.625rem 0.875rem;
  border: 1px solid var(--rule);
  border-radius: 0.75rem;
  background:
    radial-gradient(110% 130% at 0 0, color-mix(in srgb, var(--lamp) 14%, transparent), transparent 70%),
    var(--panel);
  transition: border-color 0.4s;
}

section.done { border-color: var(--lamp); }

header { display: flex; align-items: center; justify-content: space-between; }
h2 { margin: 0; color: var(--lamp); font: 700 1.5rem / 1.1 var(--font-heading); }
h2::first-letter { text-transform: uppercase; }

.caption { display: flex; align-items: center; gap: 0.25rem; margin: 0; color: var(--faint); font-size: 0.8125rem; }
.done .caption { color: var(--lamp); font-weight: 700; letter-spacing: 0.08em; }

.answers { display: grid; grid-template-columns: repeat(4, 1fr); gap: 0.1875rem; }

.answer {
  position: relative;
  display: block;
  min-height: 1.625rem;
  border-radius: 0.375rem;
  background: rgb(255 255 255 / 0.04);
  color: #c4b7c8;
  font-size: 0.875rem;
  font-weight: 600;
  letter-spacing: 0.07em;
  text-align: center;
  white-space: nowrap;
}

.answer:hover { background: rgb(255 255 255 / 0.12); }
.answer[aria-pressed="true"] { background: rgb(0 0 0 / 0.4); box-shadow: inset 0 0 0 1px var(--lamp); }

/* The count lies in a corner, so that no button moves when it appears. */
.answer:has(small) { padding-top: 0.4375rem; line-height: 1; }
.answer small { position: absolute; top: 1px; right: 0.1875rem; color: var(--lamp); font-size: 0.6875rem; letter-spacing: 0; line-height: 1; }
.spent > * { opacity: 0.55; }
.spent:not(:hover, [aria-pressed="true"]) { background: none; }
.spent small { color: inherit; }

.shared {
  color: #ffd98a;
  text-decoration: underline 2px;
  text-underline-offset: 0.2em;
  text-shadow: 0 0 0.6em rgb(255 200 90 / 0.6);
}

.tiles { display: flex; align-items: center; gap: 0.3125rem; height: 2.5rem; outline: none; }
.tiles p { margin: 0; color: var(--faint); font: italic 1rem var(--font-heading); }

.tile {
  flex: 0 1 2.5rem;
  height: 100%;
  border: 2px solid var(--gold);
  border-radius: 0.5rem;
  background: rgb(232 184 92 / 0.16);
  color: #ffd98a;
  font-size: 1.25rem;
  font-weight: 700;
  text-align: center;
  touch-action: manipulation;
  transition: background-color 0.2s, translate 0.15s;
}

.tile:not(.cast):hover { translate: 0 -2px; }
.tile.missing { border: 2px dashed var(--faint); background: none; color: var(--cream); }
.tile.cast { border-color: transparent; background: var(--lamp); color: var(--night); cursor: default; }
.put-back { margin-inline-start: auto; }

@container (width < 19rem) {
  .answers { grid-template-columns: repeat(3, 1fr); }
}

@media (width < 60rem) {
  section { padding: 0.5rem; }
  h2 { font-size: 1.125rem; }
  .answer { min-height: 2rem; font-size: 0.8125rem; letter-spacing: 0.03em; }
}

@media (width < 20rem) {
  .answers { grid-template-columns: repeat(auto-fit, minmax(4.5rem, 1fr)); }
  .tiles { gap: 0.125rem; }
  .tile { font-size: 0.875rem; }
}

/* A forced theme has only its highlight to fill things with. */
@media (forced-colors: active) {
  .answer[aria-pressed="true"], .tile.cast {
    forced-color-adjust: none;
    border-color: Highlight;
    outline-color: CanvasText;
    background: Highlight;
    box-shadow: none;
    color: HighlightText;
  }

  .answer[aria-pressed="true"] > * { color: inherit; text-shadow: none; opacity: 1; }
}
