.drawer {
  display: grid;
  grid-template:
    "hint hint hint" auto
    "tools easel panel" auto / auto minmax(0, max(340px, 100dvh - 256px)) minmax(230px, 300px);
  justify-content: center;
  align-items: start;
  gap: 6px 16px;
}

.hint { grid-area: hint; display: flex; align-items: center; gap: 8px; min-height: 30px; margin: 0; color: var(--muted-foreground); }
.easel { grid-area: easel; position: relative; }

@media (max-width: 700px) {
  .drawer { grid-template: "tools" "easel" "hint" "panel" / minmax(0, 1fr); gap: 8px; }
}
