.chooser { display: flex; flex-flow: row wrap; gap: 0.6rem 1.5rem; max-width: none; }
.chooser > p, .go { flex: 1 1 100%; margin: 0; }
#character { color: var(--soft-ink); font-size: 0.9rem; }
.invitation { color: var(--open); font-weight: 600; }

.go { display: flex; flex-wrap: wrap; align-items: end; gap: 0.6rem; }
.go label { width: min(12rem, 100%); }
.go button, .go input { min-height: 2.6rem; }
.go .primary { padding-inline: calc(1.75 * var(--gutter)); }
