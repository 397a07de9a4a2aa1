.toolbar { display: flex; align-items: center; gap: 0.125rem; }
label { display: flex; flex: 1; align-items: center; gap: 0.5rem; margin-inline-end: 0.375rem; color: var(--faint); }
input { flex: 1; width: 3rem; min-width: 0; max-width: 12rem; }
.hint { min-width: 5.75rem; padding-inline: 0.5rem; }

@media (width < 30rem) {
  .icon { width: 2rem; min-width: 0; }
  .hint { min-width: 4rem; }
  .hint :global(svg) { display: none; }
}

@media (width < 22.5rem) {
  label span { display: none; }
}

/* On a phone that's held sideways, it has only the column beside the stage. */
@media (35rem <= width < 60rem) and (height < 38rem) and (orientation: landscape), (width >= 60rem) and (height < 30rem) {
  .toolbar { flex-wrap: wrap; }
  label { flex-basis: 3rem; }
  label span, .hint :global(svg) { display: none; }
  .icon { width: 2rem; min-width: 0; }
  .hint { min-width: 4rem; }
}
