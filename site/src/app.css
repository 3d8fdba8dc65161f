main { display: grid; grid-template-columns: minmax(0, 1fr) 24rem; height: 100dvh; }

.stage {
  /* On an upright screen, the clock, the advice and the buttons need this between them. */
  --panel-room: 26rem;

  /* The form's boxes in one row are 4.7rem high in panel/form.css, and have 1rem round them. */
  --one-row-room: 5.7rem;

  position: relative;
  min-height: 0;
  cursor: pointer;
  touch-action: manipulation;
  -webkit-tap-highlight-color: transparent;
}

/* A browser drops a click if the element that it began on has gone, so the stage takes the pointer
   itself. The kiosks' emblems are there all day, and need it to show their names. */
.stage > :global(*) { pointer-events: none; }
.stage :global(.kiosk .emblem) { pointer-events: auto; }

/* The tag goes in the sky, so that nothing has to make room for it. */
.stage :global(.helped) { position: absolute; top: 0.2rem; right: 0.3rem; font-size: min(1rem, 3.2vmin); }

/* The news hangs in the tree, where it covers nothing that matters. */
.news { position: absolute; top: 46%; left: 50%; width: min(16rem, 42%); margin: 0; translate: -50% -50%; }

.news span {
  display: block;
  width: fit-content;
  margin: auto;
  padding: 0.35em 0.8em;
  border-radius: 0.8em;
  background: var(--paper);
  box-shadow: 0 3px 0 #2c523466;
  font-size: min(1rem, 3vmin);
  font-weight: 700;
  line-height: 1.25;
  text-align: center;
  text-wrap: balance;
  user-select: none;
  animation: pop 0.18s;
}

@keyframes pop { from { opacity: 0; scale: 0.8; } }

/* On an upright screen, the courtyard goes between the parts of the panel. */
@media (orientation: portrait) {
  main { display: flex; flex-direction: column; height: auto; min-height: 100dvh; }

  .stage { order: 1; height: clamp(10rem, 100dvh - var(--panel-room), 85vw); }
}

/* A tall phone also shows the form's boxes, which panel/form.stet puts in one row. */
@media (max-width: 40rem) and (min-height: 46rem) {
  .stage { height: min(100dvh - var(--panel-room) - var(--one-row-room), 85vw); }
}
