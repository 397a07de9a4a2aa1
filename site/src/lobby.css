main.screen { grid-template-rows: minmax(0, 1fr); column-gap: 2rem; padding-block: 1.25rem; }

.playbill { display: flex; flex-direction: column; justify-content: safe center; gap: 1rem; }

h1 { margin: 0; color: var(--gold); font-size: clamp(2.25rem, 6.5vh, 3.25rem); line-height: 1; }
.pitch { margin: 0; font: 1.125rem / 1.4 var(--font-heading); }

.doors { display: flex; flex-wrap: wrap; gap: 0.5rem; }
.doors > * { flex: auto; min-height: 2.75rem; }

h2 {
  display: flex;
  justify-content: space-between;
  margin: 0.5rem 0 -0.5rem;
  color: var(--faint);
  font: 600 0.75rem var(--font-sans);
  letter-spacing: 0.12em;
  text-transform: uppercase;
}

ol {
  display: grid;
  grid-template-columns: repeat(auto-fill, minmax(10.5rem, 1fr));
  gap: 0.375rem;
  margin: 0;
  padding: 0;
  list-style: none;
}

li { display: grid; margin: 0; }

li a {
  display: grid;
  grid-template-columns: 2rem 1fr;
  align-content: start;
  align-items: center;
  column-gap: 0.375rem;
  padding: clamp(0.125rem, 3vh - 1rem, 0.5rem) 0.375rem;
  border: 1px solid var(--rule);
  border-radius: 0.5rem;
  background: var(--panel);
  color: inherit;
  text-decoration: none;
}

li a:hover { border-color: var(--gold); }
li b { font: 600 1rem var(--font-heading); }
li small { grid-column: 2; font-size: 0.75rem; }
li :is(b, small) span { color: var(--lamp); }
.finds { color: var(--faint); }
.finds strong { color: var(--gold); white-space: nowrap; }
li :global(.rating) { font-size: 0.6875rem; text-align: center; }

.others { grid-template-columns: minmax(0, 1fr); }
.others li { grid-template-columns: minmax(0, 1fr) auto; gap: 0.375rem; }
.others .remove { height: auto; padding-inline: 0.625rem; border-radius: 0.5rem; font-size: 0.75rem; }
.others a { grid-template-columns: 2rem auto 1fr; }
.others b { grid-column: 2 / -1; }
.others :global(.rating) { grid-area: 1 / 1 / 3; }
.others small { color: var(--faint); }
.others .finds { grid-column: 3; text-align: end; }
.playbill :global(nav button[aria-current="page"]) { box-shadow: inset 0 0 0 1px var(--gold); color: var(--gold); }

.place { color: var(--gold); font: italic 1rem var(--font-heading); text-align: center; }

/* The playbill may be longer than the window, and then scrolls past the stage. */
@media (width >= 60rem) {
  main.screen { height: auto; }
  main.screen > :global(.stage) { position: sticky; top: 1.25rem; height: calc(clamp(38rem, 100dvh, 64rem) - 2.5rem); }
}

@media (width < 60rem) {
  main.screen { padding-top: 0.5rem; }
  .playbill { padding: 1rem 0.25rem; }
  .doors > .primary { flex-basis: 100%; }
  ol { grid-template-columns: repeat(auto-fill, minmax(min(13rem, 100%), 1fr)); }
  li a { padding-block: 0.375rem; }
}

@media (width < 22.5rem) {
  .playbill :global(nav button) { min-width: 1.75rem; padding-inline: 0.25rem; }
}

/* Each Remove button goes below its show. */
@media (width < 20rem) {
  .others li { grid-template-columns: minmax(0, 1fr); gap: 0.125rem; margin-bottom: 0.375rem; }
  .others .remove { justify-self: end; min-height: 2rem; }
  .others a { grid-template-columns: 2rem 1fr; }
  .others .finds { grid-column: 2; text-align: start; }
}
