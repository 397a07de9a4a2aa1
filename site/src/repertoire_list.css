.count { flex: none; padding-inline: 0.625rem; font-variant-numeric: tabular-nums; white-space: nowrap; }

/* Only the list scrolls, so Close stays in reach. */
:global(dialog.repertoire[open]) { display: flex; flex-direction: column; gap: 0.5rem; padding: 0.75rem; }

header { display: flex; align-items: center; gap: 0.75rem; margin: 0; padding-inline-start: 0.5rem; }
h2 { margin: 0; padding: 0; color: var(--gold); font: 700 1.5rem var(--font-heading); }
header p { flex: 1; margin: 0; color: var(--faint); white-space: nowrap; }
.none { margin: 0.5rem; font: italic 1.125rem var(--font-heading); }

ol { min-height: 0; margin: 0; padding: 0; overflow-y: auto; overscroll-behavior: contain; list-style: none; }

/* A list can have nearly a thousand lines, so only those in sight are laid out. */
li { margin: 0; padding: 0.25rem; content-visibility: auto; contain-intrinsic-block-size: auto 4rem; }

.find {
  display: grid;
  grid-template-columns: minmax(0, 1fr) auto;
  align-items: center;
  width: 100%;
  padding: 0.375rem 0.625rem;
  border-radius: 0.5rem;
  background: var(--night);
  text-align: start;
}

.find:hover { box-shadow: inset 0 0 0 1px var(--gold); }
.words { display: flex; flex-wrap: wrap; grid-column: 1 / -1; column-gap: 0.625rem; font-size: 0.875rem; font-weight: 600; }
.words span { color: var(--lamp); letter-spacing: 0.05em; }
.glass { display: flex; font-size: 1.25rem; font-weight: 700; }
.glass span { flex: 0 1 1.375rem; text-align: center; }

@media (width < 25rem) {
  :global(dialog.repertoire[open]) { padding-inline: 0.25rem; }
  h2 { font-size: 1.25rem; }
  .glass { font-size: 1rem; }
}

@media (width < 20rem) {
  header { flex-wrap: wrap; justify-content: space-between; gap: 0 0.5rem; }
  header p { flex-basis: 100%; order: 1; }
  .find { grid-template-columns: minmax(0, 1fr); }
  .glass { font-size: 0.875rem; }
}
