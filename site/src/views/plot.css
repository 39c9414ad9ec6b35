.grid line { stroke: var(--screen-line); stroke-width: 0.7; }
.grid text { fill: var(--screen-text); }
.grid .distance { text-anchor: middle; }
.grid .level { text-anchor: end; }

.curve { fill: none; stroke: var(--light); stroke-width: 1.3; stroke-linejoin: round; }
.blind { fill: #fff; opacity: 0.1; }
.noise { fill: none; stroke: var(--light); stroke-width: 0.8; opacity: 0.42; }

.fit { stroke: var(--fit); stroke-width: 6; stroke-opacity: 0.45; }
.fit .carried { stroke-width: 1.3; stroke-opacity: 1; stroke-dasharray: 3 3; }
.stretch { stroke: var(--fit); stroke-width: 2.5; stroke-linecap: round; }
