.place { transition: translate 0.45s ease-in-out; animation: appear 0.35s; }
@keyframes appear { from { opacity: 0; } }

.yours { animation: land 0.3s cubic-bezier(0.3, 1.5, 0.6, 1); }
@keyframes land { from { translate: 0 -46px; rotate: -50deg; } }
.halo { fill: #fff; stroke: var(--shoe); stroke-width: 2; }
.called .halo { fill: #fff2a8; stroke: #fff; stroke-width: 7; }
.patience { fill: none; stroke: var(--shoe); stroke-width: 7; }
.called .hop { animation: hop 0.25s infinite alternate; }
@keyframes hop { to { translate: 0 -4px; rotate: -8deg; } }

.vacancy { opacity: 0.42; }
.vacancy circle { fill: none; stroke: var(--ink); stroke-width: 2.5; stroke-dasharray: 6 5; }

.tossed { translate: 0 -24px; rotate: 160deg; animation: toss 0.6s ease-out; }
@keyframes toss { from { translate: 0 -90px; rotate: -300deg; } }
.set-aside text { fill: #8f1a16; font-size: 17px; font-weight: 700; text-anchor: middle; }
