.studio { display: grid; grid-template: auto minmax(0, 1fr) auto / minmax(0, 1fr); height: 100dvh; }

header {
  display: flex;
  align-items: center;
  gap: 8px 12px;
  padding: 8px 20px;
  border-bottom: 1px solid var(--border);
  background: var(--card);
}

h1 { margin: 0 24px 0 0; font-size: 1.1rem; letter-spacing: -0.01em; }
.actions { display: flex; align-items: center; gap: 4px; margin-inline-start: auto; }
.alert { margin-bottom: 12px; }

.desk { display: grid; grid-template: minmax(0, 1fr) / minmax(0, 1fr) 300px; }
main { min-width: 0; padding: 12px 20px; overflow: auto; }

aside {
  display: flex;
  flex-direction: column;
  gap: 18px;
  padding: 16px;
  overflow: auto;
  border-inline-start: 1px solid var(--border);
  background: var(--card);
}

@media (max-width: 900px) {
  .desk { display: block; overflow: auto; }
  main { padding: 12px; overflow: visible; }
  aside { border: 0; overflow: visible; }
}

@media (max-width: 700px) {
  header { flex-wrap: wrap; gap: 0 8px; padding: 6px 12px; }
  h1 { flex-basis: 100%; margin: 0; font-size: 1rem; }
  .actions { gap: 0; }
}
