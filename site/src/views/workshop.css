.workshop { display: grid; grid-template-columns: minmax(0, 7fr) minmax(0, 4fr); gap: 1rem 1.5rem; align-items: start; }
.column { display: grid; gap: 1rem; }
.complete { grid-template-columns: minmax(0, 5fr) minmax(0, 6fr); --board-height: calc(100dvh - 14rem); }

.bench { border-radius: 1rem; outline-offset: 6px; }
.bench:focus-visible { outline: 2px solid rgb(244 241 255 / 0.5); }

.asks { display: flex; flex-wrap: wrap; justify-content: center; gap: 0.25rem; }

@media (max-width: 60rem) {
  .workshop { grid-template-columns: minmax(0, 1fr); }
}
