.note { --ink: white; }
rect { fill: var(--coat); stroke: var(--coat); transition: fill 0.1s; }
circle { fill: var(--ink); }
text { fill: var(--ink); font-size: 10.5px; font-weight: 700; text-anchor: middle; }

.wrong { --ink: var(--wrong); }
.wrong rect { fill: var(--paper); stroke: var(--wrong); stroke-dasharray: 3 1.5; }

.sounding { --ink: #3a2a10; }
.sounding rect { fill: #ffd45e; }
