.legend { display: grid; grid-template-columns: repeat(3, 1fr); gap: 0.75rem; padding: 0; }
.legend li { display: grid; align-content: start; justify-items: center; margin: 0; text-align: center; }
.legend svg { width: 3.5rem; }
.keys { display: grid; grid-template-columns: 1fr 1fr; column-gap: 1.5rem; }

@media (hover: none), (max-width: 34rem) {
  .keys { display: none; }
}
