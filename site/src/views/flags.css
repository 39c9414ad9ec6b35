.flag path { fill: none; stroke: var(--hue); stroke-dasharray: 2 3; opacity: 0.45; }
.flag circle { fill: var(--screen); stroke: var(--hue); stroke-width: 1.5; }
.flag text { fill: var(--hue); }
.flag .digits { font-weight: 700; text-anchor: middle; }
.flag .words { font-size: 12px; }
.flag[data-hue="ghost"] circle { stroke-dasharray: 3 2.2; }

.flag.chosen path { stroke-dasharray: none; opacity: 0.8; }
.flag.chosen circle { fill: var(--hue); }
.flag.chosen .digits { fill: var(--screen); }

.echo { fill: none; stroke: var(--ghost); stroke-width: 1.5; stroke-linecap: round; }
.flag circle, .flag text { cursor: pointer; }
.flag path { pointer-events: none; }
