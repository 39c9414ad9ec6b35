section { align-content: start; }
.totals { margin: 0; }
.new-pole { display: grid; grid-template-columns: 1.5fr 1fr 1fr auto; align-items: end; gap: 0.5rem; }
.new-pole input { width: 100%; min-width: 0; }
.new-pole button { align-self: end; }
.result { margin: 0; padding: 0.6rem 0.8rem; border-radius: var(--radius); background: var(--muted); }
