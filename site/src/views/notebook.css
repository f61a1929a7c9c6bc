h3 { margin: 0; font: 1.2rem/1.25 var(--serif) }
ul { margin: 0; padding: 0; list-style: none }
p, li { margin: 0; max-width: none }
.counts { display: flex; flex-wrap: wrap; gap: 0 20px; color: var(--brass) }

.entries { display: grid; gap: 10px; margin: 16px 0 20px }

.entry {
  display: grid;
  gap: 6px;
  justify-items: start;
  padding: 12px 14px;
  border: 1px dashed var(--line);
  border-radius: var(--radius);
}

.entry.finished { border: 1px solid var(--voice); background: var(--panel) }
.entry small { color: var(--voice); font-size: 0.72rem; font-weight: 600; letter-spacing: 0.07em; text-transform: uppercase }
.entry p, .links li { font: 1.05rem/1.45 var(--serif) }
.entry .lead, .entry .gap, .links .missing { color: var(--dim); font-style: italic }

.links li { display: grid; grid-template-columns: 1.4rem 1fr; margin-top: 6px }
.links li::before { content: "·" / "" }
.links .made::before { content: "♪" / ""; color: var(--brass) }
.forget { margin-top: 24px }
