.strip { position: relative; height: 4.5rem; cursor: pointer; touch-action: pan-y; user-select: none; }
.strip[data-lane="together"] { height: 100%; }

.open { --thread: var(--open); --ribbon: #6e3f62; --stud-top: 42%; }
.held { --thread: var(--held); --ribbon: #1c6168; --stud-top: 58%; }

.cloth { display: block; width: 100%; height: calc(100% + 1px); overflow: visible; }
.cloth.open { scale: 1 -1; margin-top: -1px; }
.slab { fill: var(--slab); }
.rim { fill: none; stroke: var(--thread); stroke-width: 2; vector-effect: non-scaling-stroke; }
.ribbon { fill: var(--ribbon); }
.hem { fill: none; stroke: var(--thread); stroke-dasharray: 5 6; opacity: 0.55; vector-effect: non-scaling-stroke; }

.stud, .mark { position: absolute; top: var(--stud-top, 50%); translate: -50% -50%; border-radius: 50%; }

.stud {
  display: grid;
  place-items: center;
  width: min(2rem, 7%);
  aspect-ratio: 1;
  font-size: 0.85rem;
  font-weight: 600;
  line-height: 1;
  white-space: nowrap;
  color: var(--thread);
  background: var(--night);
  transition: scale 250ms, background 250ms, box-shadow 250ms, color 250ms;
}

.lit.open { --stud-top: 20%; }
.lit.held { --stud-top: 80%; }

.stud.sounding {
  scale: 1.25;
  color: var(--night);
  background: var(--thread);
  box-shadow: 0 0 1.2rem var(--thread);
  transition-duration: 30ms;
}

.mark {
  z-index: 1;
  width: min(1.75rem, 7.5%);
  background: var(--night);
  fill: none;
  stroke-width: 2.2;
  stroke-linecap: round;
  stroke-linejoin: round;
}

.smooth { stroke: var(--ink); }
.gap { stroke: var(--gap); }
.collision { stroke: var(--collision); }

/* With large text on a phone, the numbers only fit in two rows. */
@media (max-width: 17rem) {
  .stud { width: min(1.3rem, 14%); margin-top: -0.55rem; }
  .stud:nth-of-type(even) { margin-top: 0.55rem; }
}
