.score { display: grid; gap: 4px; margin: 0 0 16px }
.stave { display: grid; grid-template-columns: 6.6rem 1fr; align-items: center }
.stave b { color: var(--voice); font: 600 0.9rem var(--serif) }
.stave svg { width: 100%; height: 16px; border-radius: 3px; background: var(--panel) }
rect { fill: currentColor; shape-rendering: crispEdges }
rect.telling { color: var(--voice) }
rect.chatter { color: var(--voice); opacity: 0.25 }
figcaption { margin-top: 4px; color: var(--dim); font-size: 0.82rem }

.none-yet { margin: 0; color: var(--dim) }
.moments { margin: 0; padding: 0; list-style: none }

.moments li {
  display: grid;
  grid-template-columns: 2fr 3fr auto;
  gap: 4px 20px;
  align-items: center;
  margin: 0;
  padding: 9px 0;
  border-top: 1px solid var(--line);
}

.moments q { font: italic 1.15rem/1.3 var(--serif) }
.moments .unsaid { color: var(--dim) }

.every-word h3 { margin: 22px 0 8px; color: var(--brass); font: italic 1.15rem var(--serif) }
.every-word h3:first-child { margin-top: 0 }
.every-word p { display: grid; grid-template-columns: 7.5rem 1fr; max-width: none; margin: 0; font: 1.05rem/1.45 var(--serif) }
.every-word p:has(b:not(:empty)) { margin-top: 6px }
.every-word b { color: var(--voice); font-weight: 600 }
.every-word .chatter { color: var(--dim) }

@media (max-width: 700px) {
  .moments li { grid-template-columns: 1fr; justify-items: start }
}
