/* Its height is fixed, so that nothing moves under the pointer as the advice changes. */
.prompter { display: flex; align-items: center; gap: 0.625rem; height: 3.75rem; }
.prompter > :global(.rating) { font-size: 2rem; }

p { flex: 1; margin: 0; font: 1.125rem / 1.2 var(--font-heading); text-align: center; text-wrap: balance; }
.solved p { text-align: start; }
strong { color: #ffb067; }
button, .button { flex: none; }

/* It's narrow on a phone, and also where the cards have only just moved beside it. */
@media (width < 40rem), (60rem <= width < 70rem) {
  .prompter { gap: 0.375rem; }
  .prompter > :global(.rating) { display: grid; font-size: 1.125rem; }
  p { font-size: 0.95rem; }
  .solved p { font-size: 0.85rem; line-height: 1.1; text-wrap: wrap; }
}

@media (width < 22.5rem) {
  .prompter { height: 4.75rem; }
}
