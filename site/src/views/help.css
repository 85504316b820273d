.primer {
  margin: 0.7rem 0 0;
  padding: 0.55rem 0.6rem 0.55rem 1.8rem;
  border-radius: 10px;
  background: var(--inset);
  font-size: 0.87rem;
}

li { margin: 0.1rem 0; }

.help { width: min(42rem, 100vw - 1.5rem); max-width: none; }
.help header { display: flex; align-items: center; justify-content: space-between; }
.help :is(p, ul) { margin: 0.25rem 0; }
h2, h3 { font-family: var(--font-heading); }
h2 { margin: 0; font-size: 1.5rem; }
h3 { margin: 0.8rem 0 0; font-size: 1.15rem; }
