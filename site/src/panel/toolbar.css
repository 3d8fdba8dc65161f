.toolbar { display: flex; gap: 1px; }

button {
  flex: 1 1 auto;
  flex-direction: column;
  gap: 0.1rem;
  min-width: 0;
  height: 2.9rem;
  padding: 0;
  color: var(--faint-ink);
  font-size: 0.78rem;
}

button :global(svg) { width: 1.15rem; height: 1.15rem; }
button.idle { opacity: 0.5; }
button[aria-pressed="true"] { background: var(--rule); color: var(--ink); }
