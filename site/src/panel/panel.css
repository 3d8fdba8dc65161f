.panel {
  display: flex;
  flex-direction: column;
  gap: 0.85rem;
  padding: 1rem 1.25rem 1.4rem;
  overflow-y: auto;
  border-left: 3px solid #d9b67e;
}

header { display: grid; gap: 0.6rem; }
h1 { margin: 0; font-size: 2rem; line-height: 1.1; }
h1 span { color: var(--shoe); }
.controls { margin-top: auto; }
