.clock-bar { display: flex; align-items: center; gap: 0.7rem; padding: 0.55rem 0.7rem; }
.primary { flex: none; min-width: 10.6rem; }
input { flex: 1; min-width: 0; }

[role="timer"] {
  font: 700 1.35rem var(--font-heading);
  font-variant-numeric: tabular-nums lining-nums;
}

/* On a phone, the clock needs a row to itself to be wound a minute at a time. */
@media (width < 32rem) {
  .clock-bar { display: grid; grid-template-columns: 1fr auto; gap: 0.3rem 0.7rem; }
}
