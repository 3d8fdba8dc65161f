.neighbor { transition: translate 0.8s ease-in-out, opacity 0.25s; animation: arrive 0.5s; }
.neighbor.leaving { opacity: 0; }
@keyframes arrive { from { opacity: 0; } }
.up .body { translate: 0 -14px; }

.legs { stroke: #615a63; stroke-width: 8; stroke-linecap: round; }
.other-shoe { fill: #4d3b30; }
.skin { fill: var(--skin); }
.hair { fill: var(--hair); }
.shirt, .cap { fill: var(--clothes); }
.eyes { stroke: #2b1d18; stroke-width: 1.7; stroke-linecap: round; }
.newspaper { fill: #f7f3ea; stroke: #8d8578; stroke-width: 1.2; }

.clothes-0 { --clothes: #7c9bb0; }
.clothes-1 { --clothes: #e9dcc0; }
.clothes-2 { --clothes: #8aa37c; }
.clothes-3 { --clothes: #a98aa8; }
.clothes-4 { --clothes: #dcb05e; }
.clothes-5 { --clothes: #5f8987; }
.clothes-6 { --clothes: #d9a293; }
