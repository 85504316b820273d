.walk {
  fill: none;
  stroke: var(--coat);
  stroke-width: 2.5;
  stroke-linecap: round;
  stroke-linejoin: round;
  opacity: 0.6;
}

.chosen .walk { stroke-width: 5; opacity: 1; }
.minute rect { fill: white; stroke: var(--coat); stroke-width: 1.5; }
.minute text { fill: var(--coat); font-size: 11px; font-weight: 700; text-anchor: middle; }

.stop { cursor: grab; }
.stop rect { fill: transparent; stroke: var(--coat); stroke-width: 2; stroke-dasharray: 5 4; }
.stop path { fill: var(--coat); stroke: var(--coat); stroke-width: 2; stroke-linejoin: round; }
.stop text { fill: white; font-size: 11px; font-weight: 700; text-anchor: middle; }
