.matcher { display: grid; grid-template-columns: minmax(0, 1fr); gap: 12px; align-content: start; }

.hint { display: flex; align-items: center; gap: 8px; min-height: 30px; margin-bottom: -10px; color: var(--muted-foreground); }
.hint p { flex: 1; margin: 0; }
.hint.refused { color: light-dark(var(--alarm), #ff8c9e); font-weight: 550; }

.boards { display: grid; grid-template-columns: repeat(3, minmax(0, 1fr)); gap: 14px; }
.boards :global(figure) { margin: 0; }

.boards :global(figcaption) {
  display: flex;
  align-items: center;
  gap: 12px;
  height: 30px;
  margin: 0;
  color: var(--foreground);
  font-size: 1rem;
  white-space: nowrap;
}

.filmstrip { display: grid; grid-auto-flow: column; grid-auto-columns: minmax(0, 1fr); gap: 6px; }

.filmstrip .twisted :global(.paper) { box-shadow: 0 0 0 2px var(--alarm); }

.pairs {
  display: grid;
  grid-template-columns: repeat(auto-fill, minmax(min(304px, 100%), 1fr));
  gap: 8px 12px;
  margin: 8px 0 0;
  padding: 0;
  list-style: none;
}

.pairs li { display: grid; grid-template: 24px auto / 38px auto 38px auto 1fr; align-items: center; gap: 0 4px; margin: 0; }
.pairs li > :global(svg) { grid-row: 1 / 3; }
.pairs :global(.paper) { border-radius: 6px; }
.pairs p { display: contents; line-height: 1.3; }
.pairs strong { grid-area: 1 / 4; margin-inline: 6px 4px; font-weight: 550; white-space: nowrap; }
.pairs small { grid-area: 2 / 4 / 3 / 6; margin-inline-start: 6px; color: var(--muted-foreground); }
.pairs em { color: var(--foreground); font-style: normal; font-weight: 550; }

.pairs button {
  grid-area: 1 / 5;
  justify-self: start;
  min-height: 24px;
  padding: 0 8px;
  background: var(--card);
  box-shadow: 0 0 0 1px var(--border);
  white-space: nowrap;
  scroll-margin-bottom: 48px;
}

/* While the list runs on out of sight, its end sticks to the bottom of what can be seen, and shows
   a cue. The offset cancels the padding of <main>. */
section { overflow-y: clip; }
.list-end { position: sticky; bottom: -12px; container-type: scroll-state; }

.list-end span {
  display: none;
  position: absolute;
  inset: auto -1px 0;
  height: 30px;
  background: linear-gradient(transparent, var(--desk) 45%);
  font-size: 0.85rem;
  font-weight: 550;
  line-height: 38px;
  text-align: center;
  overflow: hidden;
  pointer-events: none;
}

@container scroll-state(stuck: bottom) {
  .list-end span { display: block; }
}

/* The pictures leave room for two lines of the list and the top of a third, if the window allows. */
@media (min-width: 901px) and (min-height: 740px) {
  .boards { grid-template-columns: repeat(3, minmax(0, calc(93dvh - 440px))); justify-content: space-between; }
  .filmstrip :global(.paper) { max-height: 7dvh; }
}

@media (max-width: 900px) {
  .list-end { bottom: 0; }
}

@media (max-width: 700px) {
  .boards { grid-template-columns: repeat(2, minmax(0, 1fr)); gap: 4px 8px; }
  .boards > :global(:nth-child(2)) { order: 1; grid-column: 1 / -1; width: 230px; margin-inline: auto; }
  .hint { min-height: 44px; }
  .filmstrip > :nth-child(even) { display: none; }
}
