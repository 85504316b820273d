.suggested-walk, .suggested-stop, .suggested-bar { pointer-events: none; }
.highlight, .dashes { fill: none; stroke-linejoin: round; }
.highlight { stroke: var(--highlight); stroke-width: 10; stroke-linecap: round; }
.dashes { stroke: var(--coat); stroke-width: 3.5; stroke-dasharray: 8 6; }

.suggested-stop .highlight { stroke-width: 8; }
.suggested-stop path { fill: var(--coat); stroke: var(--highlight); stroke-width: 2.5; }
.eye { fill: var(--highlight); }

/* It's taller than the present bar, and so shows around it where they overlap. */
.suggested-bar {
  position: absolute;
  inset-block: -0.15rem;
  left: calc(100% * var(--from) / var(--minutes));
  width: calc(100% * var(--outdoors) / var(--minutes));
  border: 2px dashed var(--coat);
  border-radius: 7px;
  background: var(--highlight);
}

@media (forced-colors: active) {
  .suggested-bar { inset-block: -0.25rem; border-color: CanvasText; background-clip: padding-box; }
}
