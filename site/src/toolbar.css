.toolbar { display: flex; align-items: center; gap: 0.125rem; }
label { display: flex; flex: 1; align-items: center; gap: 0.5rem; margin-inline-end: 0.375rem; color: var(--faint); }
input { flex: 1; width: 3rem; min-width: 44px; max-width: 12rem; }
.hint { min-width: 5.75rem; padding-inline: 0.5rem; }

@media (width < 30rem) {
  .icon { width: 2rem; min-width: 0; }
  .hint { min-width: 4rem; }
  .hint :global(svg) { display: none; }
}

@media (width < 22.5rem) {
  label span { display: none; }
}

/* Hint and all after it go on a second line. */
@media (width < 20rem) {
  .toolbar { flex-wrap: wrap; }
  label { flex-basis: calc(100% - 7rem); }
  input { max-width: none; }
  .hint { flex: 1; }
}
