.tie-form { margin-top: 0.9rem; }
.choice { display: flex; flex-wrap: wrap; align-items: center; gap: 0.5rem; margin-top: 0.3rem; }
.choice :global(input) { width: 10rem; }
.tied-to { overflow-wrap: anywhere; }
