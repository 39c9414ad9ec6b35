path { fill: none; }
.fiber { stroke: var(--screen-line); stroke-width: 6; }
.coiled { stroke: var(--coil); stroke-width: 6; }
.funnel { fill: var(--coil); stroke: var(--coil); stroke-width: 0.7; opacity: 0.33; }
.ground { stroke: var(--screen-line); stroke-width: 1.5; }
.leader { stroke: var(--hue); stroke-dasharray: 2 3; opacity: 0.7; }
.leader.chosen { stroke-width: 1.5; stroke-dasharray: none; opacity: 1; }
text { fill: var(--screen-text); }
