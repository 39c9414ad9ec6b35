.tie-form { gap: 0.3rem; margin-top: 0.9rem; }
.choice { display: flex; flex-wrap: wrap; align-items: center; gap: 0.3rem 0.25rem; }
.choice :global(input) { width: 10rem; }
.tied-to { margin-inline-start: 0.25rem; overflow-wrap: anywhere; }
