.handoff { color: white; font-size: 12px; }
circle { fill: var(--coat); }
.hearer { fill: white; stroke: var(--coat); stroke-width: 2.5; }

.arc {
  fill: none;
  stroke: var(--coat);
  stroke-width: 3;
  stroke-dasharray: 0 6;
  stroke-linecap: round;
}
