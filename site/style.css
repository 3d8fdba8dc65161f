@import "stet/look";

@palette { color: #cf2f2a; gray: warm }

/* It's always a sunny day at the office, so there's no dark mode. */
:root {
  color-scheme: light;
  --font-heading: "Iowan Old Style", "Palatino Linotype", Georgia, "Liberation Serif", serif;
  --cream: #fbf1dc;
  --paper: #fffaf0;
  --ink: #3a2a22;
  --faint-ink: #715c4c;
  --rule: #e2cfad;
  --shoe: #cf2f2a;
}

/* The courtyard grows with the window's height, and so does everything beside it, if there's room. */
html { font-size: clamp(87.5%, min(2.2vh, 4.4vw), 140%); }
body, main { background: var(--cream); color: var(--ink); }
h1, h2, h3 { font-family: var(--font-heading); font-weight: 700; letter-spacing: 0; }

/* The look shrinks a button that's pressed, which loses a press at its edge. */
button:active { scale: none; }

.desk-photo { --desk: #14808a; }
.desk-tax { --desk: #bd5f00; }
.desk-health { --desk: #42852f; }
.desk-records { --desk: #3c62c0; }
.desk-notary { --desk: #94459b; }

.complexion-0 { --skin: #e9b58c; --hair: #4a2e20; }
.complexion-1 { --skin: #c98d62; --hair: #f1ece4; }
.complexion-2 { --skin: #96613f; --hair: #241a18; }
.complexion-3 { --skin: #f4cba8; --hair: #a8512a; }
.complexion-4 { --skin: #b57950; --hair: #55504e; }

.shadow { fill: #6b4423; opacity: 0.16; }

@media (prefers-reduced-motion: reduce) {
  * { animation: none !important; transition: none !important; }
}

dialog { width: min(34rem, 100vw - 1.5rem); background: var(--paper); color: var(--ink); }
dialog h2 { font-size: 1.6rem; outline: none; }
dialog p { color: inherit; }
dialog footer { display: flex; flex-wrap: wrap; justify-content: end; gap: 0.5rem; }
