#town {
  display: block;
  width: 100%;
  border-radius: var(--panel-radius) var(--panel-radius) 0 0;
  user-select: none;
  touch-action: pinch-zoom;
  cursor: pointer;
}

#town:focus:not(:focus-visible) { outline: none; }

.cursor { fill: var(--coat); fill-opacity: 0.14; stroke: var(--coat); stroke-width: 2; }
.plans { transition: opacity 0.4s; }
.faint { opacity: 0.3; }
