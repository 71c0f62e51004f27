.question { width: min(440px, 100vw - 24px); max-width: none; }
p { margin: 12px 0; overflow-wrap: anywhere; }
footer { display: flex; flex-wrap: wrap; justify-content: end; gap: 8px; margin-top: 16px; }
