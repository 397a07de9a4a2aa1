.toolbar { display: flex; align-items: center; gap: 0.125rem; }
label { display: flex; flex: 1; align-items: center; gap: 0.5rem; margin-inline-end: 0.375rem; color: var(--faint); }
input { flex: 1; width: 3rem; min-width: 44px; max-width: 12rem; }
.hint { min-width: 5.75rem; padding-inline: 0.5rem; }

@media (width < 30rem) {
  .icon { width: 2rem; min-width: 0; }
  .hint { min-width: 4rem; }
  .hint :global(svg) { display: none; }
}

@media (width < 22.5rem) {
  label span { display: none; }
}

/* Large text makes a phone this narrow. Hint and all after it go on a second line. */
@media (width < 20rem) {
  .toolbar { flex-wrap: wrap; }
  label { flex-basis: calc(100% - 7rem); }
  input { max-width: none; }
  .hint { flex: 1; }
}

/* On a phone that's held sideways, it has only the column beside the stage. */
@media (35rem <= width < 60rem) and (height < 38rem) and (orientation: landscape), (width >= 60rem) and (height < 30rem) {
  .toolbar { flex-wrap: wrap; }
  label { flex-basis: 3rem; }
  label span, .hint :global(svg) { display: none; }
  .icon { width: 2rem; min-width: 0; }
  .hint { min-width: 4rem; }
}
