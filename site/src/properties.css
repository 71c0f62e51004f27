.properties { grid-area: panel; display: grid; grid-template-columns: minmax(0, 1fr); gap: 16px; }
section { display: grid; grid-template-columns: minmax(0, 1fr); gap: 8px; }

.swatches { display: flex; align-items: center; justify-content: space-between; margin-top: 2px; }
.swatches button { width: 24px; height: 24px; min-height: 0; border-radius: 50%; }
.swatches button[aria-pressed="true"] { box-shadow: 0 0 0 2px var(--desk), 0 0 0 4px var(--foreground); }
.swatches input { width: 36px; height: 28px; min-height: 0; padding: 2px; }

.outlines { display: grid; grid-template-columns: repeat(6, minmax(0, 1fr)); gap: 6px; }
.outlines :global(.paper) { border-radius: 6px; }
.outlines [aria-pressed="true"] :global(.paper) { box-shadow: 0 0 0 2px var(--foreground); }

.segmented { width: 100%; }
.segmented button { flex: 1; }
.commands { display: grid; grid-template-columns: 1fr 1fr; gap: 6px; }
.commands button { background: var(--card); box-shadow: 0 0 0 1px var(--border); }
.remove { justify-self: start; }
