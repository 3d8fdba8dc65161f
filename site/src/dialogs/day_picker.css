.day-picker { width: min(44rem, 100vw - 1.5rem); }

/* A won day's stars and time need 7.4rem. The dialog's full width has room for just one week. */
.weeks { display: grid; grid-template-columns: repeat(auto-fill, minmax(7.4rem, 1fr)); gap: 0.5rem; }

.day {
  display: grid;
  grid-template: auto 1fr auto / 1fr;
  align-items: start;
  gap: 0.15rem;
  min-height: 6.3rem;
  padding: 0.45rem 0.55rem;
  border: 1.5px solid var(--rule);
  border-top-width: 5px;
  border-radius: 0.4rem;
  background: #fff;
  text-align: left;
}

.day:hover { background: #fff5d9; }
.day[aria-current="true"] { border-color: var(--shoe); }
.day b { font: italic 700 1rem/1.15 var(--font-heading); }
.result { display: flex; flex-wrap: wrap; align-items: center; }
.result :global(.star):last-of-type { margin-right: 0.3rem; }
.result small { margin-left: auto; }
