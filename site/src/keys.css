.help { width: min(640px, 100vw - 24px); max-width: none; }
ol { margin: 12px 0 16px; padding-inline-start: 20px; }
h3 { margin: 0 0 6px; font-size: 1rem; }
.sheets { display: grid; grid-template-columns: repeat(auto-fit, minmax(240px, 1fr)); gap: 16px 32px; }
footer { display: flex; justify-content: end; margin-top: 12px; }
