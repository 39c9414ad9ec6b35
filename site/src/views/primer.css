.primer {
  display: grid;
  grid-template-columns: repeat(auto-fit, minmax(10rem, 1fr));
  gap: 1.2rem 1.5rem;
  padding: 1.8rem 0.5rem 0;
}

svg { width: 120px; border-radius: 8px; background: var(--screen); }
rect { fill: #fff; opacity: 0.14; }
path { fill: none; stroke: var(--light); stroke-width: 1.5; stroke-linejoin: round; }
h3 { margin: 0.4rem 0 0.1rem; font-size: 0.95rem; }
p { margin: 0; font-size: 0.875rem; }
