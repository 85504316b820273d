.shade { fill: #3c5a2c; opacity: 0.18; }
.wall { fill: #fffaf0; stroke: #d9c9a8; }
.roof { fill: var(--coat); stroke: var(--coat); stroke-width: 3; stroke-linejoin: round; }
.door { fill: var(--coat); }
.lamps { fill: #ffdc85; }
.panes { fill: #c2b8a6; }
.stripes { stroke: #fffaf0; stroke-width: 5; }
.sign { color: white; font-size: 16px; }
text { fill: white; font-size: 15px; font-weight: 700; text-anchor: middle; }

.house .wall { fill: #ece2cd; }
.shape-0 { --coat: #b9a595; }
.shape-1 { --coat: #c9aa93; }
.shape-2 { --coat: #a9aba6; }
