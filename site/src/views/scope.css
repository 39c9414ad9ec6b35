.scope {
  position: relative;
  padding: 0.6rem 4px 0;
  border-radius: 14px;
  background: var(--screen);
  color: var(--foreground);
  overflow: hidden;
}

.scope > header { display: flex; flex-wrap: wrap; align-items: center; gap: 0.4rem 1.2rem; padding: 0 0.6rem; }
.pulses { display: flex; align-items: center; gap: 0.5rem; }

.chart { display: block; width: 100%; height: auto; }
