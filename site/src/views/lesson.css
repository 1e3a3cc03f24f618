.lesson { display: grid; grid-template-columns: repeat(auto-fit, minmax(min(14rem, 100%), 1fr)); gap: 1rem; margin: 0; padding: 0; list-style: none; }
li { grid-template-rows: auto auto 1fr auto; gap: 0.4rem; margin: 0; }
h3 { margin: 0.3rem 0 0; font-size: 1rem; }
p { margin: 0; color: var(--soft-ink); font-size: 0.9rem; }
button { justify-self: start; margin-top: 0.2rem; }

li > svg { display: block; width: 100%; border-radius: 0.5rem; background: var(--night); isolation: isolate; }
.open { fill: #b9823a; }

/* Where the two pieces overlap, their colors add up to a glare. */
.held { fill: #2f8f8a; mix-blend-mode: plus-lighter; }

.mirror { stroke: var(--line); stroke-dasharray: 5 6; }
.melody { fill: none; stroke-width: 3; }
.call { stroke: var(--open); }
.answer { stroke: var(--held); }
circle { fill: var(--ink); stroke: var(--night); stroke-width: 2; }
