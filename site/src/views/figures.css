.portrait {
  flex: none;
  width: var(--portrait-size, 2.4rem);
  height: var(--portrait-size, 2.4rem);
  border-radius: 50%;
  background: color-mix(in srgb, var(--coat) 24%, #fffaf0);
}

.coat { fill: var(--coat); }
.outlined { stroke: #fffaf0; stroke-width: 1.2; }
.shade { fill: #4a3a1a; opacity: 0.2; }
.skin { stroke: #0002; }
.skin-0 { fill: #f7cfa8; }
.skin-1 { fill: #c98f62; }
.skin-2 { fill: #e6b283; }
.hair { fill: #46302a; }
.silver { fill: #dcd8e4; stroke: #a9a2b8; stroke-width: 0.7; }
.linen { fill: white; stroke: #c9bda6; stroke-width: 0.7; }
.straw { fill: #eebb45; }
.wing { fill: #e2483a; }

.line, .eyes, .legs, .post { fill: none; stroke: #38271f; stroke-linecap: round; }
.eyes { stroke-width: 2.4; }
.legs { stroke-width: 3.2; }
.post { stroke: #8d6b4c; stroke-width: 4; }
