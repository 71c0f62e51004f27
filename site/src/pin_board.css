figcaption span { overflow: hidden; font-weight: 600; text-overflow: ellipsis; }
.paper { overflow: visible; }

.corner { cursor: pointer; outline: none; }
.corner circle { fill: white; stroke: var(--paper-ink); stroke-width: 5; transition: r 120ms, opacity 120ms; }
.corner:hover circle, .corner:focus-visible circle { r: 24px; }
.corner:focus-visible { filter: drop-shadow(0 0 12px var(--paper-ink)); }
.corner[aria-pressed="true"] circle { r: 28px; fill: var(--paper-ink); stroke: white; stroke-width: 9; }
.ruled-out circle { r: 8px; opacity: 0.3; }
