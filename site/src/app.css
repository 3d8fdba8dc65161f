main { display: grid; grid-template-columns: minmax(0, 1fr) 24rem; height: 100dvh; }
.stage { position: relative; min-height: 0; }
