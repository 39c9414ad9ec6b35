@import "stet/look";

/* Single-mode fiber comes in a yellow jacket. */
@palette { color: #e6a700; gray: neutral; buttons: ink }

:root {
  --radius: 10px;
  --screen: #0c1524;
  --screen-line: #22314a;
  --screen-text: #93a4bf;
  --light: #ffd34d;
  --coil: #4fd1e0;
  --fault: #ff6b6b;
  --lossy: #ffa24d;
  --ghost: #b9a0ff;
  --fit: #6ee7a8;
}

html, body { background: light-dark(#f5f4f0, #090c12); }

main {
  max-width: 1344px;
  margin: 0 auto;
  padding: 0 clamp(10px, 2vw, 24px) 3rem;
}

.masthead {
  display: flex;
  flex-wrap: wrap;
  align-items: center;
  justify-content: space-between;
  gap: 0.5rem 1rem;
  padding: 0.9rem 0 0.3rem;
}

h1 { display: flex; align-items: center; gap: 0.6rem; margin: 0; font-size: 1.25rem; }

h1 svg {
  box-sizing: content-box;
  padding: 0.35rem;
  border-radius: 8px;
  background: var(--screen);
  color: var(--light);
}

[role="tablist"] { overflow-x: auto; white-space: nowrap; }

.job { display: grid; grid-template-columns: minmax(0, 1fr); gap: 0.8rem; padding-top: 0.6rem; }

.story { display: flex; flex-wrap: wrap; align-items: center; gap: 0.4rem 1rem; min-height: 1.9rem; }
.story p { margin: 0; color: var(--muted-foreground); }

svg text { font-size: 11px; font-variant-numeric: tabular-nums; }

h2 { font-size: 1.05rem; }

.panel {
  min-width: 0;
  padding: 1rem clamp(0.8rem, 2vw, 1.2rem);
  border: 1px solid var(--border);
  border-radius: 14px;
  background: var(--background);
}

.panel > header {
  display: flex;
  flex-wrap: wrap;
  align-items: center;
  justify-content: space-between;
  gap: 0.5rem 1rem;
  min-height: 1.9rem;
  margin-bottom: 0.6rem;
}

.panel h2 { display: flex; align-items: center; gap: 0.5rem; margin: 0; }

.findings { display: grid; grid-template-columns: minmax(0, 1fr) 27rem; gap: 0.8rem; }

@media (width < 1100px) {
  .findings { grid-template-columns: minmax(0, 1fr); }

  /* The close-up stays next to the trace, so that a tap there shows its result. */
  .findings > .close-up { order: -1; }
}

/* An event has the same color wherever it's shown. */
[data-hue] { --hue: #c9d4e5; }
[data-hue="fault"] { --hue: var(--fault); }
[data-hue="lossy"] { --hue: var(--lossy); }
[data-hue="ghost"] { --hue: var(--ghost); }

.event-number {
  display: inline-grid;
  place-items: center;
  min-width: 1.45rem;
  height: 1.45rem;
  border-radius: 1rem;
  background: var(--hue);
  color: var(--screen);
  font-size: 0.78rem;
  font-weight: 700;
}

/* The whole page takes a dropped file. */
.drop-zone.page { min-height: 100dvh; border-radius: 0; outline-offset: -6px; }

dialog:has(.pasted) { width: min(36rem, 100% - 1rem); max-width: none; }
textarea.pasted { height: 11rem; font-family: ui-monospace, monospace; font-size: 0.85rem; field-sizing: fixed; }
.outcome { min-height: 3em; margin: 0; overflow-wrap: anywhere; }
.columns { margin: 0; overflow-wrap: anywhere; }
footer .file { margin-inline-end: auto; }

.answer { --popover-width: min(27rem, 94vw); }
.answer ul { display: grid; gap: 0.3rem; margin: 0; padding-inline-start: 1.1rem; }
