@import "stet/look";

@palette { color: #e8b85c }

/* Each view's own rules are in the sheet beside its file. src/layouts.json lists the layouts, and the
   width at which each begins. */
:root {
  --font-heading: "Iowan Old Style", "Palatino Linotype", Palatino, Georgia, "Liberation Serif", serif;
  --night: #100a14;
  --panel: #1b1321;
  --rule: #3a2c40;
  --gold: #e8b85c;
  --cream: #f6ead6;
  --faint: #a89aae;
}

html { color-scheme: dark; }
html, body, .dark { background: var(--night); color: var(--cream); }
.dark { min-height: 100dvh; }

dialog { background: var(--panel); color: var(--cream); }

:is(button, .button):not(.primary, .ghost, .plain, .rack *) {
  background: #33253c;
  color: var(--cream);

  &:hover { background: #44324f; }
}

.lamp-red { --lamp: #ff7468; }
.lamp-green { --lamp: #4fdb7c; }
.lamp-blue { --lamp: #7ca0ff; }

/* Both screens have the stage on the left, and a column beside it. */
.screen {
  display: grid;
  grid-template-columns: minmax(0, 1fr) 26rem;
  gap: 0.75rem 1.25rem;
  max-width: 100rem;
  height: clamp(38rem, 100dvh, 64rem);
  margin-inline: auto;
  padding: 0.75rem 1.25rem;
}

@media (width < 60rem) {
  .screen { display: flex; flex-direction: column; gap: 0.5rem; height: auto; padding: 0.5rem; }
}

@media (width < 20rem) {
  dialog { padding: 0.75rem; }
}
