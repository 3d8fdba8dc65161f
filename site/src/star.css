.star { display: inline-flex; color: #c9b48e; }
.star.earned { color: #b57a0c; }
.star.earned :global(svg) { fill: #ffc933; }
