.scope {
  position: relative;
  padding: 0.6rem 4px 0;
  border-radius: 14px;
  background: var(--screen);
  color: var(--foreground);
  overflow: hidden;
}

.scope > header { display: flex; flex-wrap: wrap; align-items: center; gap: 0.4rem 1.2rem; padding: 0 0.6rem; }


.readout { flex: 1; min-width: 0; margin: 0; overflow: hidden; text-overflow: ellipsis; white-space: nowrap; }
.readout { font-variant-numeric: tabular-nums; }
.hint { color: var(--screen-text); font-size: 0.85rem; }

.zoom { margin-inline-start: auto; }
.zoom > :global(*) { position: static; }

.chart { display: block; width: 100%; height: auto; cursor: crosshair; touch-action: pan-y; user-select: none; }
.chart:focus:not(:focus-visible) { outline: none; }
.chart:focus-visible { outline-offset: -2px; border-radius: 10px; }
.spot { stroke: var(--fit); stroke-width: 1.2; }
.hovered { fill: var(--screen); stroke: #fff; stroke-width: 1.5; }

@media (width < 700px) {
  .scope > header > :global(.pulses) { flex-basis: 100%; }
  .readout { font-size: 0.8rem; }
}
