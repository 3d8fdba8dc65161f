path { stroke-linejoin: round; stroke-linecap: round; stroke-width: 1.8; }
.sneaker { fill: var(--shoe); stroke: #7d1714; }
.laces { stroke: #fff; }
.sole { fill: #fff; stroke: #7d1714; }
.old-shoe { stroke: #43342c; stroke-width: 1.4; }
.leather-0 { fill: #8a6446; }
.leather-1 { fill: #5f6670; }
.leather-2 { fill: #ad9468; }
.leather-3 { fill: #6d7358; }
.folder { fill: #ffd76a; stroke: #85590f; }
.parcel { fill: #c79460; stroke: #654020; }
.pillow { fill: #e3eeff; stroke: #51679a; }
