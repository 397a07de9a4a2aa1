/* Its height is fixed, so that nothing moves under the pointer as the advice changes. Each of the
   four heights has to fit both the longest advice, which is for a spoiled word with every stand
   taken, and a verdict of three stars with its news. The lines are counted in the tests' fonts.

   This height fits three lines of advice, or a verdict beside a column of stars and above its news. */
.prompter { display: flex; flex-wrap: wrap; align-content: center; align-items: center; column-gap: 0.375rem; height: 4.75rem; }
.prompter > :global(.rating) { display: grid; font-size: 1.125rem; }

p { flex: 1; margin: 0; font: 0.95rem / 1.2 var(--font-heading); text-align: center; text-wrap: balance; }
.solved p { font-size: 0.85rem; line-height: 1.1; text-align: start; text-wrap: wrap; }
strong { color: #ffb067; }
button, .button { flex: none; }
.news { flex-basis: 100%; color: var(--gold); font: 700 0.85rem / 1.1 var(--font-heading); text-align: center; }

/* Its type is large where it's wide: on a tablet, above the cards, and on a desktop, beside them. */
@media (40rem <= width < 60rem) and (height >= 38rem), (width >= 70rem) and (height >= 30rem) {
  .prompter { column-gap: 0.625rem; }
  .prompter > :global(.rating) { display: block; font-size: 2rem; }
  p, .solved p, .news { font-size: 1.125rem; line-height: 1.2; }
  .solved p { text-wrap: balance; }
}

/* Four lines of advice, or four of a verdict and one of news. */
@media (width < 22.5rem), (35rem <= width < 42rem) and (height < 38rem) and (orientation: landscape) {
  .prompter { height: 5.75rem; }
}

/* Five lines of advice, or three of a verdict, then its stars and buttons, and two lines of news. */
@media (width < 20rem) {
  .prompter { justify-content: end; row-gap: 0.25rem; height: 8rem; }
  .prompter > :global(.rating) { display: block; margin-inline-end: auto; }
  p { min-width: 0; overflow-wrap: anywhere; }
  .primary { padding-inline: 0.5rem; }
  .solved p { flex-basis: 100%; order: -1; text-align: center; }
}

/* The same parts, wrapped more often: the advice takes six lines in 320 pixels with a font of 24. */
@media (width < 16rem) {
  .prompter { height: 9.5rem; }
}
