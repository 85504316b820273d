.advice { margin: auto 0 -0.4rem; padding-top: 0.3rem; font-size: 0.85rem; outline: none; }

.hint {
  --portrait-size: 1.3rem;
  display: flex;
  flex-wrap: wrap;
  align-items: center;
  gap: 0 0.4rem;
  margin-left: -0.5rem;
}

.hint :is(p, span) { display: flex; flex-wrap: wrap; align-items: center; gap: 0.25rem; }
.advice .hint p { padding-left: 0.5rem; }

.badge { border-radius: 1rem; background: var(--highlight); color: #3a2a10; font-size: 0.75rem; }

.nudge {
  display: grid;
  grid-template-columns: minmax(0, 1fr) auto;
  align-items: center;
  gap: 0.35rem 0.6rem;
  margin-block: 0.3rem 0.4rem;
  padding: 0.5rem 0.6rem;
  border-radius: 10px;
  background: var(--inset);
  line-height: 1.3;
}

.nudge small { grid-column: span 2; font-size: 0.78rem; }
#instruction { outline: none; }

#advised-map { scroll-margin-block: 0.5rem; }
#advised-map .nudge { margin: 0; padding-inline: 0.8rem; border-radius: 0; background: none; font-size: 0.85rem; }

/* On a phone that's held sideways, the map shrinks to leave room for the words. */
#advised-map:has(.nudge) :global(#town) { max-width: calc((100dvh - 5rem) * 12 / 7); margin-inline: auto; }
