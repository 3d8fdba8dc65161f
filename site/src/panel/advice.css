.advice { display: grid; align-content: start; gap: 0.2rem; min-height: 10rem; }
h2 { margin: 0; font-size: 1.15rem; font-weight: 400; }
h2 b { color: var(--desk); }

.remark { display: flex; align-items: center; gap: 0.4rem; margin: 0; font-size: 0.92rem; font-weight: 600; }
.tone-good { color: #2f6b20; }
.tone-wary { color: #855400; }
.tone-bad { color: #b3231f; }

.timeline, .close-up { width: 100%; max-width: 26rem; }
text { font-size: 12.5px; font-weight: 700; }
.track { fill: #eedfc0; }
.doubt { fill: var(--shoe); opacity: 0.2; }
.turn { fill: var(--shoe); opacity: 0.85; }
.closed { fill: #8f9a9c; }
.caption { fill: var(--shoe); text-anchor: middle; }
.pass { fill: var(--desk); }
.pass rect { stroke: var(--paper); stroke-width: 1.5; }

/* On the lowest screens, this leaves room for the remark about a pillow. */
@media (max-height: 22rem) {
  .close-up { max-height: 3.2rem; }
}
