.tray { display: grid; grid-template-columns: minmax(0, 1fr) 12.5rem; gap: 1rem; }
.panel { align-content: start; }
.nearby { border-style: dashed; border-color: color-mix(in srgb, var(--held) 50%, transparent); }
.keys { display: flex; align-items: center; gap: 0.3rem; }
.none { margin: 0; color: var(--soft-ink); font-size: 0.875rem; }

ul { display: grid; grid-template-columns: repeat(auto-fill, minmax(4.75rem, 1fr)); gap: 0.4rem; margin: 0; padding: 0; list-style: none; }
li { margin: 0; }

.tile {
  display: grid;
  justify-items: center;
  width: 100%;
  padding: 0.15rem 0 0.25rem;
  border: 2px solid transparent;
  border-radius: 0.6rem;
  background: #272a52;
  font-size: 0.8rem;
  line-height: 1.2;
}

.tile:hover { background: #343869; }
.tile[aria-current] { border-color: var(--held); color: var(--held); background: #27405c; }
.unseen { width: 1.5rem; scale: 1.3; }

@media (max-width: 36rem) {
  .tray { grid-template-columns: minmax(0, 1fr); }
  .keys { display: none; }
  ul { gap: 0.25rem; }
}
