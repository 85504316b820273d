.ovation {
  --portrait-size: 3rem;
  display: flex;
  flex-wrap: wrap;
  align-items: center;
  gap: 0.5rem 0.7rem;
  margin: 0 0.7rem 0.7rem;
  padding: 0.6rem 0.8rem;
  border: 2px solid #e8b63c;
  border-radius: var(--panel-radius);
  background: var(--paper);
}

p { flex: 1 1 13rem; font-size: 0.9rem; line-height: 1.25; }
strong { display: block; font: italic 700 1.35rem var(--font-heading); }

.flying { fill: var(--coat); stroke: white; opacity: 0; }

@media (prefers-reduced-motion: no-preference) {
  .ovation { animation: appear 0.5s ease-out; }
  .flying { animation: fly 5s calc(var(--number) * 0.14s) ease-out infinite; }
}

@keyframes appear {
  from { opacity: 0; }
}

/* Turning by the golden angle spreads the notes evenly. */
@keyframes fly {
  10%, 75% { opacity: 1; }
  to {
    translate: calc(520px * cos(var(--number) * 137.5deg)) calc(330px * sin(var(--number) * 137.5deg));
    rotate: 25deg;
  }
}
