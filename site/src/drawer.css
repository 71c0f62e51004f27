.drawer {
  display: grid;
  grid-template:
    "hint hint hint" auto
    "tools easel panel" auto / auto minmax(0, max(340px, 100dvh - 256px)) minmax(230px, 300px);
  justify-content: center;
  align-items: start;
  gap: 6px 16px;
}

.hint { grid-area: hint; display: flex; align-items: center; gap: 8px; min-height: 30px; margin: 0; color: var(--muted-foreground); }
.easel { grid-area: easel; position: relative; }
.hint p { margin: 0 auto 0 0; }

.blank {
  position: absolute;
  inset: 42% 20% auto;
  margin: 0;
  color: #6f6555;
  font-size: 1.1rem;
  text-align: center;
  pointer-events: none;
}

.tools { grid-area: tools; display: grid; gap: 4px; }

.tools button {
  display: grid;
  justify-items: center;
  gap: 2px;
  min-width: 0;
  padding: 8px 6px;
  border-radius: var(--radius);
  font-size: 0.78rem;
}

.tools :global(svg) { width: 20px; height: 20px; }
.tools button[aria-pressed="true"] { background: var(--foreground); color: var(--background); }
.tools .snap { margin-top: 16px; }
.tools .snap[aria-pressed="true"] { background: var(--card); color: var(--primary-text); box-shadow: 0 0 0 1px var(--border); }

@media (max-width: 700px) {
  .drawer { grid-template: "tools" "easel" "hint" "panel" / minmax(0, 1fr); gap: 8px; }
  .tools { grid-auto-flow: column; grid-auto-columns: 1fr; }
  .tools .snap { margin: 0; }
}
