.courtyard { display: block; width: 100%; height: 100%; user-select: none; }

.carpet { fill: none; stroke: var(--desk); stroke-width: 48; }
.tint { stroke: color-mix(in srgb, var(--desk) 13%, #fdf3df); transition: stroke 0.2s; }
.nearest .tint { stroke: color-mix(in srgb, var(--desk) 42%, white); }
.tint path { stroke-width: 58; stroke-linecap: round; translate: 0 -8px; }
.tint .link { stroke-width: 34; translate: none; }
.mat { stroke: color-mix(in srgb, var(--desk) 80%, white); }
.weave { stroke: #fff; stroke-width: 34; stroke-dasharray: 3 9; opacity: 0.35; }
