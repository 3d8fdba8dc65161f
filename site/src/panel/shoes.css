.shoes { display: grid; grid-template-columns: 1fr 1fr; gap: 0.5rem; margin: 0; padding: 0; }

li {
  display: grid;
  grid-template-columns: 1.9rem 1fr;
  align-items: center;
  column-gap: 0.4rem;
  margin: 0;
  padding: 0.3rem 0.4rem;
  border: 1.5px solid var(--rule);
  border-radius: 0.6rem;
  background: var(--paper);
  font-size: 0.9rem;
  line-height: 1.2;
  white-space: nowrap;
}

li.away { border: 1.5px dashed #bfa882; background: none; }
svg { grid-row: span 2; }
small { color: var(--faint-ink); font-size: 0.8rem; }
