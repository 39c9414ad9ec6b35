.tie-form { display: flex; flex-wrap: wrap; align-items: end; gap: 0.5rem; margin-top: 0.9rem; }
.tie-form label { width: 10rem; }
.tie-form button { align-self: end; }
.tied-to { padding-block: 0.4rem; overflow-wrap: anywhere; }
