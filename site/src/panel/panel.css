.panel {
  display: flex;
  flex-direction: column;
  gap: 0.85rem;
  padding: 1rem 1.25rem 0.5rem;
  overflow-y: auto;
  border-left: 3px solid #d9b67e;
}

header { display: grid; gap: 0.6rem; }
h1 { margin: 0; font-size: 2rem; line-height: 1.1; }
h1 span { color: var(--shoe); }
.guidance { display: grid; gap: 0.7rem; }
.controls { display: grid; gap: 0.7rem; margin-top: auto; }

.briefing { display: grid; gap: 0.4rem; font-size: 0.95rem; line-height: 1.35; }
.briefing h2 { font-size: 1.25rem; }
.briefing ol { display: grid; gap: 0.3rem; padding-left: 1.3rem; }
.briefing :is(h2, ol, li, p) { margin: 0; }
.briefing li::marker { color: var(--shoe); font-weight: 700; }
.patience { color: var(--faint-ink); }
