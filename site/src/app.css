main { display: grid; grid-template-columns: minmax(0, 1fr) 24rem; height: 100dvh; }
.stage { position: relative; min-height: 0; }

.news {
  position: absolute;
  inset: auto 0 0.4rem;
  width: fit-content;
  margin: 0 auto;
  padding: 0.25rem 1rem;
  border-radius: 1rem;
  background: var(--ink);
  color: var(--paper);
  font-weight: 600;
}

.news:empty { opacity: 0; }
