.upper { --slab: #3a3360; --thread: var(--open); }
.lower { --slab: #27405c; --thread: var(--held); }

/* slide_of in play/landmarks.stet reads this `translate`, so slide the halves by nothing else. */
.upper, .lower { transition: translate 220ms ease-out; }
.pressed .upper { translate: 0 1.625rem; }
.pressed .lower { translate: 0 -1.625rem; }

.seam { position: relative; z-index: 1; height: 1.5rem; }

.slab { display: flex; flex-wrap: wrap; align-items: center; gap: 0.75rem 1rem; background: var(--slab); }
.upper .slab { padding: 1rem 1.25rem 0.5rem; border-radius: 1rem 1rem 0 0; }
.lower .slab { padding: 0.5rem 1.25rem 1rem; border-radius: 0 0 1rem 1rem; }

.name { flex: 1 1 11rem; margin: 0; }
.name small { display: block; color: var(--thread); font-size: 0.85rem; }
.name strong { font: 600 1.5rem / 1.2 var(--font-heading); }

.buttons, .actions { display: flex; flex-wrap: wrap; gap: 0.5rem; }
.actions { justify-content: center; margin-top: 1rem; }
.actions :global(.primary) { min-width: 13rem; }

.search { display: flex; flex-wrap: wrap; align-items: center; gap: 0.5rem; margin-top: 0.5rem; padding: 0.5rem 1.25rem; border-radius: 1rem; background: var(--panel); }
.count { flex: 1 1 auto; margin: 0; color: var(--held); }

.portrait { position: relative; width: 4.25rem; height: 4.25rem; border-radius: 0.6rem; }
.upper .portrait { background: linear-gradient(#7a74b8, #f3a2a0); }
.portrait .unseen { position: absolute; inset: 0.95rem; }

.dial { position: absolute; inset: 0; border-radius: inherit; background: var(--night); transition: rotate 260ms; }

.dial span {
  position: absolute;
  inset: 0;
  border-top: 3px solid transparent;
  border-radius: inherit;
  color: var(--soft-ink);
  font-size: 0.7rem;
  line-height: 1.2;
  text-align: center;
}

.dial .facing { border-color: var(--thread); color: var(--thread); font-weight: 700; }

@media (prefers-reduced-motion: reduce) {
  .upper, .lower, .dial { transition: none; }
}

@media (max-width: 36rem) {
  .upper .slab, .lower .slab, .search { padding-inline: calc(0.75 * var(--gutter)); }
  .buttons { flex: 1 1 100%; }
  .search .buttons { display: contents; }
  .buttons :global(button), .actions :global(button) { flex: 1 1 auto; padding-inline: 0.5rem; }
  .actions :global(.primary) { order: -1; min-width: 100%; min-height: 2.75rem; }
}
