label { display: flex; align-items: center; gap: 5px; font-size: 0.85rem; font-weight: 400; color: var(--muted-foreground); }
label input { margin: 0; }
.progress { margin-inline-end: auto; font-variant-numeric: tabular-nums; }
.inspector :global(.zoomable-frame) { border-radius: var(--radius); box-shadow: 0 0 0 1px var(--border); }

.faded { opacity: 0.45; }
.travel { stroke: var(--paper-ink); opacity: 0.55; }
.points { stroke: var(--paper-ink); stroke-linecap: round; }

.twisted { fill: none; stroke: var(--alarm); stroke-linejoin: round; }
.crossing { fill: rgb(255 220 60 / 35%); stroke: var(--alarm); }

.inspector { position: relative; }

.verdict {
  position: absolute;
  inset: 38px auto auto 8px;
  margin: 0;
  padding: 2px 10px;
  border-radius: 12px;
  background: var(--alarm);
  color: white;
  font-size: 0.85rem;
  font-weight: 600;
  pointer-events: none;
}
