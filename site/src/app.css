.studio { display: grid; grid-template: auto minmax(0, 1fr) auto / minmax(0, 1fr); height: 100dvh; }

header {
  display: flex;
  align-items: center;
  gap: 8px 12px;
  padding: 8px 20px;
  border-bottom: 1px solid var(--border);
  background: var(--card);
}

h1 { margin: 0; font-size: 1.1rem; letter-spacing: -0.01em; }

.stage { width: 480px; margin: auto; }
