.help { width: min(66rem, 100vw - 1.5 * var(--gutter)); max-width: none; }
header { display: flex; flex-wrap: wrap; align-items: center; justify-content: space-between; }
h2 { margin: 0; font: 600 1.6rem var(--font-heading); outline: none; }
.stack { --gap: 0.6rem; }
h3, p { margin: 0; }
p { color: var(--soft-ink); }

.help :global(dl.shortcuts) { display: block; columns: 17rem; column-gap: 2.5rem; margin-bottom: 1.25rem; }
.help :global(dl.shortcuts > div) { break-inside: avoid; }

@media (max-width: 19rem) {
  .help :global(dl.shortcuts > div) { flex-wrap: wrap; }
}
