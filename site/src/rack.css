.rack :global(ul) { display: flex; flex-wrap: nowrap; gap: 0; margin: 0; padding: 0; }

.rack :global(li) {
  display: flex;
  flex: none;
  flex-direction: column;
  align-items: stretch;
  gap: 4px;
  width: var(--pitch);
  margin: 0;
  padding: 0;
  border: 0;
  background: none;
  box-shadow: none;
}

/* The sortable list's handle covers the painted glass, so that the glass is what's dragged. */
.rack :global(li > button) {
  width: 100%;
  min-width: 0;
  height: var(--glass-height);
  min-height: 0;
  margin: 0;
  padding: 0;
  border-radius: 0.5rem;
  background: none;
  color: transparent;
}

.rack :global(li > button:hover) { background: rgb(255 255 255 / 0.07); }

.controls { display: grid; grid-auto-rows: var(--control-height); }
.controls button { display: grid; place-items: center; min-width: 0; min-height: 0; touch-action: manipulation; }

.bead::before {
  content: "";
  box-sizing: border-box;
  width: calc(var(--control-height) - 6px);
  aspect-ratio: 1;
  border: 2px solid color-mix(in srgb, var(--lamp) 65%, var(--night));
  border-radius: 50%;
  background: var(--night);
  scale: 0.8;
  transition: scale 0.15s;
}

.bead[aria-pressed="true"]::before {
  border: 0;
  background: radial-gradient(circle at 35% 30%, white, var(--lamp) 35%, color-mix(in srgb, var(--lamp) 55%, black));
  box-shadow: 0 0 0.5rem color-mix(in srgb, var(--lamp) 60%, transparent);
  scale: 1;
}

.bead:hover::before { scale: 1.1; }
.bead.stray::before { outline: 2px dashed white; outline-offset: 2px; }

.remove { color: var(--faint); }
.remove:hover { color: white; }
.remove :global(svg) { box-sizing: content-box; max-width: calc(var(--pitch) - 2px); padding: 1px; border-radius: 50%; background: var(--night); }

/* The stage stays dark in a forced theme, even in a light one. */
@media (forced-colors: active) {
  .remove :global(svg) { background: ButtonFace; color: ButtonText; }
  .rack :global(button:focus-visible) { forced-color-adjust: none; outline-color: white; }
}
