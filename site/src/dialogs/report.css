.certificate {
  display: grid;
  justify-items: center;
  gap: 0.5rem;
  padding: 1.1rem 1rem 0.8rem;
  border: 6px double #b9b3a6;
  text-align: center;
}

.certificate.granted { border-color: #c99a3a; background: #fff5d9; }
.certificate h2 { margin: 0; font-size: clamp(1.6rem, 6vw, 2.2rem); }
.certificate p { margin: 0; font: 1.15rem/1.3 var(--font-heading); }
.certificate svg { width: min(100%, 19rem); }

.merits { display: grid; grid-template-columns: repeat(3, 1fr); gap: 0.5rem; padding: 0; }
.merits li { display: grid; align-content: start; justify-items: center; gap: 0.2rem; margin: 0; font-size: 0.88rem; text-align: center; }
.merits :global(svg) { width: 2.2rem; height: 2.2rem; }

figure { margin-inline: 0; }
figcaption { color: var(--faint-ink); font-size: 0.8rem; text-align: center; }
.chart { display: block; width: 100%; font-size: 12px; text-anchor: middle; }
.hour { stroke: var(--rule); }
.hour-label { fill: var(--faint-ink); }
.stint rect { fill: var(--desk); stroke: var(--desk); stroke-width: 1.5; }
.stint text { fill: #fff; font-weight: 700; }
.wasted rect { fill: var(--paper); stroke-dasharray: 4 3; }
.wasted text { fill: var(--desk); }
