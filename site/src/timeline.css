.timeline {
  display: flex;
  align-items: center;
  gap: 12px 20px;
  padding: 10px 20px 6px;
  border-top: 1px solid var(--border);
  background: var(--card);
}

.transport { display: grid; gap: 6px; justify-items: center; width: 150px; flex: none; }
.buttons { display: flex; align-items: center; gap: 4px; }
.clock { margin: 0; font-size: 0.82rem; font-variant-numeric: tabular-nums; color: var(--muted-foreground); }

.play {
  width: 48px;
  height: 48px;
  border: 0;
  border-radius: 50%;
  background: var(--foreground);
  color: var(--background);
}

.play :global(svg) { fill: currentColor; }

.track { position: relative; flex: 1; min-width: 0; margin: 0 28px; user-select: none; }
.ruler { position: relative; height: 42px; }

.ruler span {
  position: absolute;
  translate: -50% 0;
  font-size: 0.75rem;
  color: var(--muted-foreground);
}

.scrubber { position: absolute; top: 23px; height: 8px; border-radius: 4px; background: var(--border); }

.twist { position: absolute; z-index: 1; top: 21px; min-width: 4px; height: 12px; border-radius: 3px; background: var(--alarm); }

/* The slider overhangs by half of its thumb, so that the thumb's middle lines up with the track. */
.scrubber input {
  position: absolute;
  z-index: 2;
  inset: -23px -8px auto;
  width: calc(100% + 16px);
  max-width: none;
  height: 42px;
  margin: 0;
  padding: 12px 0 0;
  appearance: none;
  background: none;
  cursor: ew-resize;
}

.scrubber input::-webkit-slider-runnable-track { height: 16px; background: none; box-shadow: none; }
.scrubber input::-moz-range-track { background: none; }

.scrubber input::-webkit-slider-thumb { width: 16px; height: 16px; border: 0; background: var(--primary); }
.scrubber input::-moz-range-thumb { width: 16px; height: 16px; border: 0; background: var(--primary); }

.playhead {
  position: absolute;
  inset-block: 27px 22px;
  width: 2px;
  translate: -50% 0;
  background: var(--primary);
  pointer-events: none;
}

.lane { position: relative; height: 76px; }

/* This is the line that the icons rest on. */
.lane::before { content: ""; position: absolute; inset: 26px 0 auto; border-top: 2px dotted var(--border); }

.melt {
  position: absolute;
  top: 13px;
  height: 28px;
  min-height: 0;
  padding: 0 28px 0 8px;
  overflow: hidden;
  border-radius: 14px 0 0 14px;
  background: var(--muted);
  color: var(--muted-foreground);
  font-size: 0.8rem;
  line-height: 28px;
  text-align: center;
  white-space: nowrap;
  text-overflow: ellipsis;
}

.melt[aria-current="true"] {
  background: color-mix(in srgb, var(--primary) 18%, var(--card));
  color: var(--foreground);
}

.keyframe {
  position: absolute;
  z-index: 1;
  display: grid;
  grid-template-columns: 52px;
  justify-items: center;
  gap: 2px;
  width: 52px;
  translate: -50% 0;
  font-size: 0.8rem;
  cursor: grab;
  touch-action: none;
}

.keyframe[aria-current="true"] :global(.paper) { box-shadow: 0 0 0 3px var(--primary); }
.keyframe span { max-width: 84px; overflow: hidden; white-space: nowrap; text-overflow: ellipsis; }

@media (max-width: 700px) {
  .timeline { flex-wrap: wrap; justify-content: space-between; gap: 0; padding-inline: 8px; }
  .transport { display: flex; align-items: center; width: auto; }
  .play { width: 40px; height: 40px; }
  .track { order: 1; flex-basis: calc(100% - 56px); }
}
