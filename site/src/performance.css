main.screen { grid-template-rows: auto minmax(0, 1fr); }

header { display: flex; align-items: center; gap: 0.5rem; }
hgroup { flex: 1; display: flex; flex-flow: row wrap; align-items: baseline; gap: 0 1rem; }
h1 { margin: 0; color: var(--gold); font-size: 1.75rem; }
hgroup p { margin: 0; color: var(--cream); font: italic 1.2rem var(--font-heading); }

.stage-and-prompter { display: grid; grid-template: minmax(0, 1fr) / minmax(0, 1fr); gap: 0.5rem; }
.cards { display: grid; grid-auto-rows: 1fr; gap: 0.625rem; }

@media (width < 60rem) {
  header { gap: 0.125rem; }
  h1 { font-size: 1.25rem; }
  hgroup p { font-size: 0.9rem; }
  .stage-and-prompter { display: block; }
  .cards { gap: 0.375rem; }
}

@media (60rem <= width < 70rem) {
  hgroup p { font-size: 1rem; }
}

@media (46rem <= width < 60rem) {
  .cards { grid-template-columns: repeat(3, minmax(0, 1fr)); }
}

/* On a phone, the cards scroll beneath the stage, so that a move's shadows are always in sight. */
@media (width < 60rem) and (height >= 38rem) {
  .stage-and-prompter { position: sticky; top: 0; z-index: 1; margin-block: -0.25rem -0.5rem; padding-top: 0.25rem; background: var(--night); }
  .cards :global(button) { scroll-margin-top: max(26rem, 45svh + 6rem); }
}

@media (width < 20rem) {
  header { flex-wrap: wrap; justify-content: space-between; }
  hgroup { flex-basis: 100%; order: 1; }
}

@media (width < 20rem) and (height >= 38rem) {
  .cards :global(button) { scroll-margin-top: calc(max(320px, 45svh) + 10.5rem); }
}

/* On a phone that's held sideways, all else scrolls beside the stage and the prompter. The toolbar's
   and the prompter's rules for that are here too, since sheets can't share a query. */
@media (35rem <= width < 60rem) and (height < 38rem) and (orientation: landscape), (width >= 60rem) and (height < 30rem) {
  main.screen {
    display: grid;
    grid-template: auto auto 1fr / minmax(0, 5fr) minmax(0, 4fr);
    gap: 0.375rem 0.5rem;
    height: auto;
    padding: 0.25rem 0.5rem;
  }

  h1 { font-size: 1.125rem; }
  hgroup p { font-size: 0.85rem; }
  .stage-and-prompter { position: sticky; top: 0.25rem; display: grid; grid-area: 1 / 1 / 4; gap: 0; height: calc(100svh - 0.5rem); }
  .stage-and-prompter :global(.stage) { height: auto; }
  .cards { grid-template-columns: minmax(0, 1fr); }

  .screen :global(.prompter .wide-only) { display: none; }

  .screen :global(.toolbar) { flex-wrap: wrap; }
  .screen :global(.toolbar label) { flex-basis: 3rem; }
  .screen :global(.toolbar :is(label span, .hint svg)) { display: none; }
  .screen :global(.toolbar button.icon) { width: 2rem; min-width: 0; }
  .screen :global(.toolbar .hint) { min-width: 4rem; }
}
