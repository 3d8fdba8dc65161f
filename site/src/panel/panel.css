.panel {
  display: flex;
  flex-direction: column;
  gap: 0.85rem;
  padding: 1rem 1.25rem 0;
  overflow-y: auto;
  border-left: 3px solid #d9b67e;
}

header { display: grid; gap: 0.6rem; }
h1 { margin: 0; font-size: 2rem; line-height: 1.1; }
h1 span { color: var(--shoe); }
.guidance { display: grid; gap: 0.7rem; }
.controls { display: grid; gap: 0.7rem; margin-top: auto; padding-bottom: 0.5rem; }

.briefing { display: grid; gap: 0.4rem; font-size: 0.95rem; line-height: 1.35; }
.briefing h2 { font-size: 1.25rem; }
.briefing ol { display: grid; gap: 0.3rem; padding-left: 1.3rem; }
.briefing :is(h2, ol, li, p) { margin: 0; }
.briefing li::marker { color: var(--shoe); font-weight: 700; }
.patience { color: var(--faint-ink); }

/* Where the page may have to scroll, the buttons stay in reach and the form comes last. */
@media (orientation: portrait), (max-height: 38.5rem) {
  header { gap: 0.1rem; }
  h1 { font-size: 1.3rem; }
  .guidance { order: 2; gap: 0.4rem; }
  .guidance :global(.shoes) { order: 1; }
  .paperwork { order: 3; }

  .controls {
    position: sticky;
    bottom: 0;
    order: 4;
    gap: 0.4rem;
    padding-block: 0.4rem 0.1rem;
    background: var(--cream);
    box-shadow: 4px 0 var(--cream);
  }
}

@media (orientation: portrait) {
  .panel { display: contents; }
  .panel > * { padding-inline: 0.8rem; }
  header { padding-block: 0.4rem; }
  .guidance { padding-top: 0.5rem; }
  .paperwork { padding-block: 0.4rem; }
}

@media (orientation: portrait) and (min-width: 40rem) {
  .panel > * { padding-inline: calc(50% - 17rem); }
}
