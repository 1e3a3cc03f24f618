.workshop { display: grid; grid-template-columns: minmax(0, 7fr) minmax(0, 4fr); gap: 1rem 1.5rem; align-items: start; }
.column { display: grid; gap: 1rem; }
.complete { grid-template-columns: minmax(0, 5fr) minmax(0, 6fr); --board-height: calc(100dvh - 14rem); }

.bench { border-radius: 1rem; outline-offset: 6px; }
.bench:focus-visible { outline: 2px solid rgb(244 241 255 / 0.5); }

.message {
  display: grid;
  align-items: center;
  min-height: 4.25rem;
  margin: 0;
  padding: 0.5rem 1rem;
  border-left: 3px solid var(--open);
  border-radius: 0 0.6rem 0.6rem 0;
  background: rgb(255 255 255 / 0.05);
}

.asks { display: flex; flex-wrap: wrap; justify-content: center; gap: 0.25rem; }

@media (max-width: 60rem) {
  .workshop { grid-template-columns: minmax(0, 1fr); }
}
