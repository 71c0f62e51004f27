@import "stet/look";

@palette { color: #d9541a; gray: warm }

:root {
  --radius: 10px;
  --font-size: 14px;

  /* Icons are always shown on light paper, so these are the same in dark mode. */
  --paper: #fffaf2;
  --paper-line: #eadfce;
  --paper-ink: #2c3042;
  --alarm: #d81b3c;

  --desk: light-dark(#f4eee5, #171412);
}

body { background: var(--desk); }

:is(main, aside) h2 {
  margin: 0;
  font-size: 0.8rem;
  font-weight: 650;
  letter-spacing: 0.06em;
  text-transform: uppercase;
  color: var(--muted-foreground);
}

.paper {
  display: block;
  width: 100%;
  aspect-ratio: 1;
  border-radius: var(--radius);
  background: var(--paper);
  box-shadow: 0 0 0 1px var(--border);
  user-select: none;
}

.add-menu .paper { width: 24px; height: 24px; margin-inline: -5px; background: none; box-shadow: none; }

.project-menu { --popover-width: 15rem; padding: 6px; }
.project-menu:popover-open { display: grid; gap: 0; }
.project-menu button { justify-content: start; margin: 0; }

/* Toasts stay clear of the timeline. */
.toasts { --toasts-inset: auto 16px 150px auto; }

/* A file's name, which an imported icon takes, may be one long word. */
.toasts, aside :is(h2, .advice), .hint p { overflow-wrap: anywhere; }
