main { display: grid; grid-template-columns: minmax(0, 1fr) 24rem; height: 100dvh; }

.stage {
  position: relative;
  min-height: 0;
  cursor: pointer;
  touch-action: manipulation;
  -webkit-tap-highlight-color: transparent;
}

.news {
  position: absolute;
  inset: auto 0 0.4rem;
  width: fit-content;
  margin: 0 auto;
  padding: 0.25rem 1rem;
  border-radius: 1rem;
  background: var(--ink);
  color: var(--paper);
  font-size: min(0.9rem, 2.6vh);
  font-weight: 600;
}

.news:empty { opacity: 0; }

/* On an upright screen, the courtyard goes between the parts of the panel. */
@media (orientation: portrait) {
  main { display: flex; flex-direction: column; height: auto; min-height: 100dvh; }
  .stage { order: 1; height: min(85vw, 56dvh); }
  .news { bottom: -0.7rem; padding: 0.1rem 0.7rem; font-size: 0.8rem; }
}
