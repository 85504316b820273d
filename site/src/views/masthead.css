header {
  display: flex;
  flex-wrap: wrap;
  align-items: center;
  gap: 0.5rem 1rem;
  padding-block: 0.6rem;
}

h1 { margin: 0 auto 0 0; font-size: clamp(1.25rem, 5vw, 1.7rem); }
em { color: var(--primary-text); font-weight: 400; }
.tagline { flex: 1; margin: 0.3rem 0 0; font: italic 1.05rem var(--font-heading); }

.mornings { gap: 0.3rem; margin: 0; padding: 0; border: 0; box-shadow: none; overflow: visible; }

.mornings :global([role="tab"]) {
  position: relative;
  justify-content: center;
  width: 2.1rem;
  min-width: 0;
  height: 2.1rem;
  min-height: 0;
  padding: 0;
  border: 1px solid var(--rule);
  border-radius: 50%;
  background: var(--paper);
  box-shadow: none;
}

.mornings :global([aria-selected="true"]) {
  border-color: var(--primary);
  background: var(--primary);
  color: var(--primary-foreground);
}

.solved {
  position: absolute;
  top: -0.25rem;
  right: -0.25rem;
  display: flex;
  padding: 2px;
  border-radius: 50%;
  background: #f2c14b;
  color: #3a2a10;
  font-size: 0.65rem;
}

.with-nudge { background: #cfe0f3; color: #1d3557; }
.tools { display: flex; }

@media (width < 72rem) {
  .tagline { display: none; }
}

@media (width < 44rem) {
  .mornings { order: 1; justify-content: space-between; width: 100%; gap: 0; }
}
