.day-clock {
  --tone: var(--ink);
  display: grid;
  grid-template-columns: 5.4rem 1fr auto;
  align-items: center;
  font-variant-numeric: lining-nums tabular-nums;
}

.day-clock.late { --tone: var(--shoe); }
strong { grid-row: span 2; color: var(--tone); font: 700 2rem/1.1 var(--font-heading); }
span { color: var(--faint-ink); font-size: 0.85rem; }

.laps { display: flex; grid-column: span 2; gap: 3px; }
.laps > div { flex: 1; overflow: hidden; border-radius: 4px; background: var(--rule); }
.laps > div > div { height: 8px; background: var(--tone); }
