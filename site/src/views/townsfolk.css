.earshot {
  fill: var(--coat);
  fill-opacity: 0.08;
  stroke: var(--coat);
  stroke-width: 1.5;
  stroke-dasharray: 2 5;
  stroke-linecap: round;
}

.ripple { fill: none; stroke: var(--coat); stroke-width: 3; opacity: 0; }

.bubble { filter: drop-shadow(0 3px 4px #0003); }
.bubble > rect { fill: #fffdf7; stroke: var(--coat); stroke-width: 2; }
.bubble > path { fill: var(--coat); }

@media (prefers-reduced-motion: no-preference) {
  .ripple { animation: ripple 2.2s ease-out infinite; }
}

@keyframes ripple {
  from { scale: 0.15; opacity: 0.6; }
}
