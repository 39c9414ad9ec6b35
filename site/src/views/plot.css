.grid line { stroke: var(--screen-line); stroke-width: 0.7; }
.grid text { fill: var(--screen-text); }
.grid .distance { text-anchor: middle; }
.grid .level { text-anchor: end; }

.curve { fill: none; stroke: var(--light); stroke-width: 1.3; stroke-linejoin: round; }
.blind { fill: #fff; opacity: 0.1; }
