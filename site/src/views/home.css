.hero { display: grid; grid-template-columns: minmax(0, 6fr) minmax(0, 5fr); align-items: center; gap: 1.5rem 3rem; padding: 0.5rem 0 1.5rem; }
.pitch { display: grid; gap: 1rem; }
.pitch h2 { margin: 0; font: 600 clamp(1.9rem, 4vw, 2.9rem) / 1.08 var(--font-heading); outline: none; }
.pitch em { display: block; color: var(--open); }
.pitch > p { max-width: 38rem; margin: 0; color: var(--soft-ink); font-size: 1.05rem; }
.pitch > .broken-link { padding: 0.7rem var(--gutter); border: 2px solid var(--collision); border-radius: var(--radius); color: var(--ink); background: var(--panel); font-weight: 600; outline: none; }
.sample { --board-height: 24rem; rotate: 1.5deg; }

@media (max-width: 52rem) {
  .hero { grid-template-columns: minmax(0, 1fr); }
  .sample { --board-height: 15rem; }
}
