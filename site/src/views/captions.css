.captions { font-family: var(--serif); padding: 10px 4px 0 }

.before, .current {
  display: grid;
  grid-template-columns: 8.2rem 1fr;
  align-items: baseline;
  gap: 0 14px;
  margin: 0;
  max-width: none;
}

.before { min-height: 1.6rem; font-size: 1.05rem; color: var(--dim) }
.before .who { opacity: 0.75 }
.current { min-height: 2.9rem; font-size: clamp(1.3rem, min(2.3vw, 3.6vh), 1.8rem); line-height: 1.3 }

.who {
  color: var(--voice);
  font: 600 0.74rem/1.6 var(--font-sans);
  letter-spacing: 0.07em;
  text-align: right;
  text-transform: uppercase;
  white-space: nowrap;
}

.announcement { grid-column: -2; color: var(--dim); font-style: italic }
.long { font-size: 0.8em }
.word { position: relative; animation: appear 140ms ease-out }
.word.falling { color: var(--brass) }

@keyframes appear { from { opacity: 0 } }

@media (max-height: 520px) and (min-width: 701px) { .captions { padding-top: 2px } }

@media (max-width: 700px) {
  .before, .current { grid-template-columns: 1fr; align-content: start }
  .before { display: block; min-height: 2.6rem; font-size: 0.95rem; line-height: 1.3 }
  .before .who { margin-right: 8px }
  .current { min-height: 5.6rem; padding-top: 4px }
  .who { text-align: left }
}
