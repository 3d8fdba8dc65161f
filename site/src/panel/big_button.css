.big {
  position: relative;
  width: 100%;
  height: 3.75rem;
  flex: none;
  border: 0;
  border-radius: 1rem;
  background: var(--shoe);
  box-shadow: 0 5px 0 #8a1a17;
  color: #fff;
  font-size: 1.2rem;
  font-weight: 700;
  touch-action: manipulation;
  user-select: none;
}

/* A keyboard is likely wherever there's a mouse. */
@media (hover: hover) {
  .big:not(.idle)::after {
    content: "Space" / "";
    padding: 0.1rem 0.4rem;
    border: 1px solid #fff9;
    border-radius: 0.3rem;
    font-size: 0.7rem;
  }
}

.big:active { translate: 0 4px; box-shadow: 0 1px 0 #8a1a17; }

/* While the button is sunk, this covers where its face was, so that a press there ends on it. */
.big:active::before { content: ""; position: absolute; inset: -4px 0 0; border-radius: inherit; }

.big.idle { background: #ecdcbd; box-shadow: 0 5px 0 #d3bd94; color: var(--faint-ink); translate: none; }
