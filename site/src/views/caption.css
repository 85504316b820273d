.caption {
  padding: 0.25rem 0.8rem;
  background: var(--inset);
  font-size: 0.82rem;
}

/* There's room for two lines, so that the buttons below stay put as the words change. */
@media (width < 44rem) {
  .caption { min-height: calc(2lh + 0.5rem); }
}
