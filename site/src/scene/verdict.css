.verdict { rotate: -11deg; animation: slam 0.25s; }
.verdict.loss { --desk: var(--shoe); rotate: 8deg; }
rect { fill: var(--paper); stroke: var(--desk); stroke-width: 7; }
text { fill: var(--desk); font: 700 30px var(--font-heading); text-anchor: middle; }

@keyframes slam {
  0% { scale: 2.6; opacity: 0; }
  65% { scale: 0.92; opacity: 1; }
}
