.stage {
  position: relative;
  min-height: 0;
  overflow: clip;
  border-radius: 0.75rem;
  background: #08050c;
  box-shadow: 0 0 0 1px #5d4622;
}

canvas { position: absolute; inset: 0; width: 100%; height: 100%; }
.over-stands { position: absolute; }

@media (width < 60rem) {
  .stage { height: clamp(320px, min(90vw, 45svh), 32rem); }
}
