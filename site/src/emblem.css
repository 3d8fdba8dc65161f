.emblem { color: var(--desk); }
.emblem > circle { fill: var(--paper); stroke: var(--desk); stroke-width: 2; stroke-dasharray: 4 2.7; }
.emblem.inked { color: var(--paper); }
.emblem.inked > circle { fill: var(--desk); stroke-dasharray: none; }
