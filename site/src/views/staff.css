.staff { display: grid; grid-template-columns: repeat(auto-fit, minmax(max(4.25rem, 20%), 1fr)); gap: 0.3rem 0; }
.whole { grid-template-columns: repeat(auto-fit, minmax(max(5rem, 25%), 1fr)); row-gap: 0.6rem; }
small { display: block; color: var(--soft-ink); text-align: center; }
.staff svg { display: block; width: 100%; overflow: visible; }
.lines { fill: none; stroke: var(--line); stroke-width: 1.2; }

.note { fill: var(--held); transition: fill 400ms, r 400ms; }
.note.sounding { fill: var(--open); r: 6px; transition-duration: 30ms; }

@media (forced-colors: active) {
  .lines { stroke: CanvasText; }
  .note { fill: CanvasText; }
  .note.sounding { fill: Highlight; }
}
