.pulses { display: flex; align-items: center; gap: 0.5rem; }
.pulses input { width: 5rem; }
