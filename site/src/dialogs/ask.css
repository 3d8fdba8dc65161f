.ask { width: min(26rem, 100vw - 1.5rem); }
ol { display: grid; gap: 0.3rem; padding: 0; list-style: none; }
li { margin: 0; padding-left: 0.4rem; border-left: 4px solid var(--desk); }
li:first-child { font-weight: 700; }
li b { display: inline-block; width: 2.8em; margin-right: 0.3em; color: var(--desk); text-align: right; }
