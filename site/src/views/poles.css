.poles { fill: none; stroke-width: 1.1; }
.poles.large { stroke-width: 2.2; }
.timber { stroke: #8a7a66; }
.large .timber { stroke-width: 3.5; stroke-linecap: round; }
.wire { stroke: #4a5a75; }
.wire.lit { stroke: var(--light); }
.wire.faint { stroke: var(--light); stroke-dasharray: 2 4; opacity: 0.7; }
.coil { stroke: var(--coil); stroke-width: 1.6; }
.large .coil { stroke-width: 3; }
.tie-mark { fill: var(--fit); }
.large .tie-mark { stroke: var(--fit); stroke-width: 3; }
text { fill: var(--screen-text); text-anchor: middle; }

.break-mark circle { fill: var(--fault); }
.loss-mark circle { fill: var(--lossy); }
.break-mark path, .loss-mark path { stroke: var(--screen); stroke-width: 1.8; stroke-linecap: round; }
