.form {
  padding: 0.7rem 0.6rem 0.3rem;
  border: 1px solid var(--rule);
  background: var(--paper);
  box-shadow: 3px 4px 0 #e6d2ab;
}

h2 {
  margin: 0 0.4rem;
  padding-bottom: 0.4rem;
  border-bottom: 3px double var(--rule);
  font-size: 1.3rem;
  font-style: italic;
  text-align: center;
}

h2 small { color: var(--faint-ink); font-size: 0.95rem; font-style: normal; font-weight: 400; }

svg { display: block; width: 100%; max-height: max(23dvh, 9rem); margin-top: 0.2rem; }
text { fill: var(--desk); font-size: 14px; font-weight: 700; text-anchor: middle; }
.arrow { fill: none; stroke: #bfa882; stroke-width: 2; stroke-linecap: round; }
.arrow.met { stroke: var(--desk); }

/* The boxes come before the title, which may be out of sight. */
.one-row { display: flex; flex-direction: column-reverse; padding-top: 0; }
.one-row svg { max-height: 4.7rem; }
.one-row h2 { padding: 0.2rem 0 0; border-top: 3px double var(--rule); border-bottom: 0; margin-top: 0.4rem; }

.mark { scale: 1.25; }
.stamped .mark { rotate: -12deg; animation: thunk 0.25s ease-in; }
@keyframes thunk { from { scale: 3.5; opacity: 0; } }
