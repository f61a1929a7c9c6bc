.captions { font-family: var(--serif); padding: 10px 4px 0 }

.before, .current {
  display: grid;
  grid-template-columns: 8.2rem 1fr;
  align-items: baseline;
  gap: 0 14px;
  margin: 0;
  max-width: none;
}

.before { min-height: 1.6rem; font-size: 1.05rem; color: var(--dim) }
.before .who { opacity: 0.75 }
.current { min-height: 2.9rem; font-size: clamp(1.3rem, min(2.3vw, 3.6vh), 1.8rem); line-height: 1.3 }

.who {
  color: var(--voice);
  font: 600 0.74rem/1.6 var(--font-sans);
  letter-spacing: 0.07em;
  text-align: right;
  text-transform: uppercase;
  white-space: nowrap;
}

.announcement { grid-column: -2; color: var(--dim); font-style: italic }
.long { font-size: 0.8em }
.word { position: relative; animation: appear 140ms ease-out }
.word.falling { color: var(--brass) }

@keyframes appear { from { opacity: 0 } }

@media (max-height: 520px) and (min-width: 701px) { .captions { padding-top: 2px } }

@media (max-width: 700px) {
  .before, .current { grid-template-columns: 1fr; align-content: start }
  .before { display: block; min-height: 2.6rem; font-size: 0.95rem; line-height: 1.3 }
  .before .who { margin-right: 8px }
  .current { min-height: 5.6rem; padding-top: 4px }
  .who { text-align: left }
}

@media (max-width: 700px) and (max-height: 520px) and (orientation: landscape) {
  .captions { padding-top: 4px }
  .before, .current { display: grid; grid-template-columns: 6.2rem 1fr; gap: 0 8px }
  .before { min-height: 1.3em; font-size: 0.88rem }
  .before .who { margin-right: 0 }
  .current { min-height: 2.2rem; padding-top: 2px; font-size: 1.15rem }
  .who { font-size: 0.62rem; text-align: right }
}

@media (max-width: 700px) and (max-height: 639px) and (orientation: portrait), (max-width: 359px) {
  .captions { padding-top: 4px }
  .before { min-height: 2.6em; font-size: 0.88rem }
  .current { min-height: 4.4rem; padding-top: 0; font-size: 1.15rem }
  .before .who { line-height: 1 }
}

@media (max-height: 359px) and (orientation: landscape) {
  .captions { padding-top: 2px }
  .before { min-height: 1.3em; font-size: 0.88rem; line-height: 1.3 }
  .current { min-height: 1.7rem; padding-top: 0; font-size: 1.15rem }
}
