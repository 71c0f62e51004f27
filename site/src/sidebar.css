.preview {
  display: grid;
  grid-template-columns: 72px minmax(0, 1fr);
  align-items: center;
  gap: 14px;
  padding: 14px;
  border-radius: 20px;
  background: white;
  box-shadow: 0 0 0 1px rgb(0 0 0 / 6%), 0 8px 24px -8px rgb(60 40 10 / 28%);
}

.preview small { color: #666a7a; }

.preview strong {
  display: block;
  overflow: hidden;
  color: var(--paper-ink);
  font-size: 1.2rem;
  white-space: nowrap;
  text-overflow: ellipsis;
}

.stages { display: flex; gap: 4px; margin-top: 6px; }
.stages > span { flex: 1; overflow: hidden; border-radius: 3px; background: #ececf1; }
.stages span span { display: block; height: 6px; background: currentColor; }

section:not(.preview) { display: grid; grid-template-columns: minmax(0, 1fr); gap: 8px; }
.fields { display: grid; grid-template-columns: 1fr 1fr; gap: 8px; }
.whole-row { grid-column: 1 / -1; }
.fields :global(label) { font-size: 0.85rem; }
.fields input, .fields select { width: 100%; min-width: 0; }

.all-clear { display: flex; gap: 8px; margin: 0; }
.all-clear :global(svg) { flex: none; margin-top: 3px; color: light-dark(#0b7d5e, #4fd6ac); }

.twist {
  display: flex;
  align-items: center;
  justify-content: start;
  gap: 10px;
  padding: 6px 10px;
  border-radius: var(--radius);
  background: color-mix(in srgb, var(--alarm) 10%, var(--card));
  text-align: start;
}

.twist[aria-current="true"] { box-shadow: inset 0 0 0 2px var(--alarm); }
.twist :global(svg) { color: var(--alarm); }
.twist span { display: grid; overflow-wrap: anywhere; }
