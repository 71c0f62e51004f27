.export { --code-max-height: 38dvh; width: min(760px, 100vw - 24px); max-width: none; }
p { margin: 12px 0; }
footer { display: flex; justify-content: end; gap: 8px; margin-top: 16px; }
