#board { --handle: #1667d9; overflow: visible; touch-action: none; }
#board:focus { outline: none; }
#board:focus-visible { outline: 2px solid var(--handle); }
#board :global(.fill) { cursor: move; }
#board.sketching, #board.sketching :global(*) { cursor: crosshair; }

.grid { stroke: var(--paper-line); stroke-width: 1; }
.grid.major { stroke-width: 3; }
.bounds { stroke: var(--handle); stroke-width: 1.5; opacity: 0.4; }
.bounds, .neighbor, .edge, .selection { fill: none; stroke-linejoin: round; pointer-events: none; }
.neighbor { stroke: #b9ab94; stroke-width: 2; stroke-dasharray: 7 7; }
.edge { stroke: #d5c8b2; stroke-width: 2; }
.sketch { fill: rgb(22 103 217 / 14%); stroke-linejoin: round; }
.selection, .sketch { stroke: var(--handle); stroke-width: 3; }

.corner { fill: white; stroke: var(--handle); stroke-width: 4; cursor: grab; }
.corner.chosen { r: 14px; fill: var(--paper-ink); stroke: white; }
.bend { fill: var(--handle); stroke: white; stroke-width: 2; cursor: grab; }
.size { fill: var(--handle); stroke: white; stroke-width: 2; cursor: nwse-resize; }

@media (max-width: 700px) {
  .corner { r: 18px; }
  .corner.chosen { r: 22px; }
  .bend { r: 12px; }
}
