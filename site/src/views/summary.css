.summary {
  --tone: var(--warning);
  display: grid;
  grid-auto-flow: column;
  grid-template-columns: minmax(0, 1fr);
  border: 1px solid var(--border);
  border-radius: 14px;
  background: var(--card);
  overflow: hidden;
}

.summary[data-tone="danger"] { --tone: var(--destructive); }
.summary[data-tone="success"] { --tone: var(--success); }
.summary .words { display: grid; align-content: space-between; gap: 0.9rem; padding: 1rem 1.3rem; }

.summary h2 {
  margin: 0;
  color: var(--tone);
  font-size: clamp(1.4rem, 2.6vw, 2rem);
  letter-spacing: -0.02em;
  line-height: 1.15;
}

.advice { margin: 0.3rem 0 0; font-size: 1.02rem; }
