.verdict { rotate: -11deg; opacity: 0; animation: land-and-fade 1.8s; }
.verdict.loss { --desk: var(--shoe); rotate: 8deg; }
rect { fill: var(--paper); stroke: var(--desk); stroke-width: 7; }
text { fill: var(--desk); font: 700 30px var(--font-heading); text-anchor: middle; }

@keyframes land-and-fade {
  0% { scale: 2.6; }
  9% { scale: 0.92; opacity: 1; }
  14%, 80% { scale: 1; opacity: 1; }
}
