text { text-anchor: middle; font-weight: 700; }
.wall { fill: var(--paper); stroke: #dcc196; stroke-width: 2; }
.inside { fill: color-mix(in srgb, var(--desk) 28%, #d9c6a8); }
.counter { fill: #9b6b43; }
.sign, .jacket { fill: var(--desk); }
.stripe { fill: color-mix(in srgb, var(--desk) 78%, white); }
.stripe.pale { fill: #fff; }
.name { fill: #fff; font: 700 23px var(--font-heading); }
.needs text { fill: var(--faint-ink); font-size: 17px; }
.pace rect { fill: var(--ink); }
.pace text { fill: var(--paper); font-size: 16px; }

.shutter { fill: #8f9a9c; transform-box: fill-box; scale: 1 0; transition: scale 0.5s ease-in; }
.shutter.shut { scale: 1 1; }

.skin { fill: var(--skin); }
.hair { fill: var(--hair); }
.eyes { fill: none; stroke: #2b1d18; stroke-width: 2.6; stroke-linecap: round; }
.head { transition: rotate 0.6s; }
.asleep .head { rotate: -11deg; }
.snore { fill: var(--ink); font-size: 18px; animation: snore 2s infinite; }
@keyframes snore { to { translate: 4px -14px; opacity: 0; } }

.slate rect { fill: #34423f; stroke: #b98a58; stroke-width: 3; }
.slate.yours rect { fill: var(--shoe); }
.slate text { fill: #fff; font-size: 13px; }
.slate .minutes { font-size: 31px; }
.slate .call { font-size: 24px; }
.slate path { fill: none; stroke: #fff; stroke-width: 5; stroke-linecap: round; stroke-linejoin: round; }
