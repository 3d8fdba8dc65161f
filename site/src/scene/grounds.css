.grit { stroke: #dfbd84; stroke-width: 3; stroke-linecap: round; }
.curb { fill: none; stroke: #d9b67e; stroke-width: 54; stroke-linecap: round; }
.shade { fill: #5c5566; opacity: 0.13; }
.cat { fill: #4c4450; }
.tail { fill: none; stroke: #4c4450; stroke-width: 4; stroke-linecap: round; }
