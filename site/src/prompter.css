/* Its height is fixed, so that nothing moves under the pointer as the advice changes. */
.prompter { display: flex; flex-wrap: wrap; align-content: center; align-items: center; column-gap: 0.625rem; height: 4.75rem; }
.prompter > :global(.rating) { font-size: 2rem; }

p { flex: 1; margin: 0; font: 1.125rem / 1.2 var(--font-heading); text-align: center; text-wrap: balance; }
.solved p { text-align: start; }
strong { color: #ffb067; }
button, .button { flex: none; }
.news { flex-basis: 100%; color: var(--gold); font: 700 1.125rem / 1.2 var(--font-heading); text-align: center; }

/* It's narrow on a phone, whichever way that's held, and also where the cards have only just moved beside it. */
@media (width < 40rem), (60rem <= width < 70rem),
  (35rem <= width < 60rem) and (height < 38rem) and (orientation: landscape), (width >= 60rem) and (height < 30rem) {
  .prompter { column-gap: 0.375rem; }
  .prompter > :global(.rating) { display: grid; font-size: 1.125rem; }
  p { font-size: 0.95rem; }
  .solved p { font-size: 0.85rem; line-height: 1.1; text-wrap: wrap; }
  .news { font-size: 0.85rem; line-height: 1.1; }
}

@media (35rem <= width < 60rem) and (height < 38rem) and (orientation: landscape), (width >= 60rem) and (height < 30rem) {
  .wide-only { display: none; }
}

@media (width < 22.5rem), (35rem <= width < 42rem) and (height < 38rem) and (orientation: landscape) {
  .prompter { height: 5.75rem; }
}

/* Large text makes a phone this narrow. A verdict's stars and buttons go below its words. */
@media (width < 20rem) {
  .prompter { justify-content: end; row-gap: 0.25rem; height: 8rem; }
  .prompter > :global(.rating) { display: block; margin-inline-end: auto; }
  p { min-width: 0; overflow-wrap: anywhere; }
  .primary { padding-inline: 0.5rem; }
  .solved p { flex-basis: 100%; order: -1; text-align: center; }
}

@media (width < 16rem) {
  .prompter { height: 9.5rem; }
}
