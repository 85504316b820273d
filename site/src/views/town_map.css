#town {
  display: block;
  width: 100%;
  border-radius: var(--panel-radius) var(--panel-radius) 0 0;
  user-select: none;
  touch-action: pinch-zoom;
  cursor: pointer;
}

.cursor { fill: var(--coat); fill-opacity: 0.14; stroke: var(--coat); stroke-width: 2; }
.plans { transition: opacity 0.4s; }
.faint { opacity: 0.3; }

.caption {
  padding: 0.25rem 0.8rem;
  background: var(--inset);
  font-size: 0.82rem;
}

/* There's room for two lines, so that the buttons below stay put as the words change. */
@media (width < 44rem) {
  .caption { min-height: calc(2lh + 0.5rem); }
}
