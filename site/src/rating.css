.rating { color: #4a3b52; line-height: 1; white-space: nowrap; }
.earned { color: #ffd066; text-shadow: 0 0 0.5em rgb(255 190 70 / 0.6); }

/* With forced colors every star has the same color, so one that isn't earned is drawn hollow. */
@media (forced-colors: active) {
  .rating span:not(.earned) { position: relative; visibility: hidden; }
  .rating span:not(.earned)::before { content: "☆"; position: absolute; inset-inline-start: 0; visibility: visible; }
}
