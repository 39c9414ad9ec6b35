.summary {
  --tone: var(--warning);
  display: grid;
  grid-auto-flow: column;
  grid-template-columns: minmax(0, 1fr);
  border: 1px solid var(--border);
  border-radius: 14px;
  background: var(--background);
  overflow: hidden;
}

.summary[data-tone="danger"] { --tone: var(--destructive); }
.summary[data-tone="success"] { --tone: var(--success); }
.summary .words { display: grid; align-content: space-between; gap: 0.9rem; padding: 1rem 1.3rem; }

.summary h2 {
  margin: 0;
  color: var(--tone);
  font-size: clamp(1.4rem, 2.6vw, 2rem);
  letter-spacing: -0.02em;
  line-height: 1.15;
}

.advice { margin: 0.3rem 0 0; font-size: 1.02rem; }
.tied, .guess, .misfit { margin: 0.3rem 0 0; }

.working { display: flex; flex-wrap: wrap; gap: 0.4rem clamp(0.6rem, 2vw, 1.1rem); margin: 0; }
.working div { display: flex; flex-direction: column-reverse; align-items: end; }
.working dt { margin: 0; color: var(--muted-foreground); font-size: 0.8rem; font-weight: 400; }
.working dd { margin: 0; font-size: clamp(0.95rem, 2vw, 1.15rem); font-weight: 600; }
.working .coils dd { color: light-dark(#0b7483, var(--coil)); }

@media (width < 900px) {
  .summary { grid-auto-flow: row; }
}
