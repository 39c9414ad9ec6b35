.row-link { display: inline-flex; align-items: center; gap: 0.55rem; font-weight: 500; }
