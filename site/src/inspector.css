label { display: flex; align-items: center; gap: 5px; font-weight: 400; }
.progress { margin-inline-end: auto; font-variant-numeric: tabular-nums; }
.inspector :global(.zoomable-frame) { border-radius: var(--radius); box-shadow: 0 0 0 1px var(--border); }

.faded { opacity: 0.45; }
.travel { stroke: var(--paper-ink); stroke-width: 2; opacity: 0.55; }
.points { stroke: var(--paper-ink); stroke-width: 9; stroke-linecap: round; }
