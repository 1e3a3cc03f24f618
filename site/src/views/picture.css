.wire { fill: none; stroke: #2b2140; stroke-width: 1.2; }

.song { fill: none; stroke: #fffbe8; stroke-width: 1.8; stroke-linecap: round; opacity: 0; }
.singing .song { opacity: 1; }

@media (prefers-reduced-motion: no-preference) {
  .singing { animation: sing 420ms ease-in-out infinite alternate; }
}

@keyframes sing { to { transform: rotate(-9deg) scale(1.07); } }
