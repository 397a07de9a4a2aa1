h2 { margin: 0; outline: none; color: var(--gold); font: 700 1.75rem var(--font-heading); }
p, ul { margin: 0; }
ul { display: grid; gap: 0.5rem; padding-inline-start: 1.25rem; }
b { color: var(--gold); }

@media (width < 20rem) {
  button { white-space: normal; }
}
