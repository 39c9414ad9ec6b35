.close-up > header { flex-wrap: nowrap; }
.close-up > header > div { display: flex; }

.picture { display: block; width: 100%; max-width: 34rem; border-radius: 10px; background: var(--screen); }
.caption { fill: var(--screen-text); text-anchor: middle; }
.gap { fill: none; stroke: #fff; stroke-width: 1.4; }
.picture .gap-size { fill: #fff; font-size: 13px; font-weight: 600; text-anchor: end; }

p { margin: 0.7rem 0 0; }

.figures { display: grid; grid-template-columns: auto 1fr; gap: 0.15rem 0.9rem; margin: 0.7rem 0 0; }
.figures dt { margin: 0; color: var(--muted-foreground); font-weight: 400; }
.figures dd { margin: 0; font-variant-numeric: tabular-nums; }

.measure-at, .measure-stretch { display: flex; align-items: end; gap: 0.5rem; margin-top: 0.9rem; }
.measure-at input { width: 10rem; }
.measure-at button, .measure-stretch button { align-self: end; }
.measure-stretch { flex-wrap: wrap; }
.measure-stretch input { width: 7.2rem; }

@media (760px <= width < 1100px) {
  .close-up { display: flow-root; }
  .picture { float: inline-start; width: 25rem; margin-inline-end: 1.2rem; }
}
