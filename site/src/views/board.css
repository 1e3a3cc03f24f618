.board { display: block; width: 100%; max-height: var(--board-height, 22rem); }

.place { fill: rgb(255 255 255 / 0.035); stroke: rgb(255 255 255 / 0.12); stroke-dasharray: 3 4; }

.piece {
  fill: transparent;
  stroke: rgb(24 18 48 / 0.55);
  stroke-width: 1.2;
  stroke-linejoin: round;
  animation: arrive 1.2s ease-out;
}

@keyframes arrive { from { fill: #fff3c4; } }

.open-edge { cursor: pointer; --cloth: #55508c; }
.open-edge:hover { --cloth: #7d76c4; }
.open-edge.chosen { --cloth: var(--open); }
.open-edge path { stroke-linecap: round; }
.ribbon { stroke: var(--cloth); stroke-width: 15; }
.stitches { stroke: var(--night); stroke-width: 3.5; stroke-dasharray: 0 13.99; }
.lit .ribbon { opacity: 0.45; }
.lit .stitches { display: none; }

@media (forced-colors: active) {
  .place { fill: none; stroke: CanvasText; }
}
