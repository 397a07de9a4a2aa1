.rating { color: #4a3b52; line-height: 1; white-space: nowrap; }
.earned { color: #ffd066; text-shadow: 0 0 0.5em rgb(255 190 70 / 0.6); }
