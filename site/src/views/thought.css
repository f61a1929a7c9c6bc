.thought-bar { display: flex; gap: 12px; align-items: stretch }
.mind { flex: 1; min-width: 0; min-height: 72px; display: grid }

.mind > .verdict {
  padding: 8px 20px;
  border: 1px dashed var(--line);
  border-radius: var(--radius);
  align-content: center;
}

/* The advice makes a third line, which has to fit where two did. */
.mind > .verdict:has(.advice) { padding-block: 3px; font-size: 0.92rem; line-height: 1.2 }

.verdict { display: grid; margin: 0; max-width: none; color: var(--dim) }
.verdict span { font-family: var(--serif) }
.verdict .advice { color: var(--cream) }

.thought {
  position: relative;
  display: grid;
  align-content: center;
  overflow: hidden;
  padding: 6px 20px 10px;
  border-radius: var(--radius);
  background: var(--cream);
  color: #2a2030;
  animation: occur 350ms ease-out;
  transition: background 3s;
}

.thought q { font: italic 1.45rem/1.25 var(--serif); quotes: "“" "”" }
.thought small { color: #4a3f50; font-size: 0.82rem }
.thought b { padding: 1px 7px; border-radius: 1em; background: var(--voice); color: #1d1524; white-space: nowrap }
.thought.fading { background: #b5ab9f }
.freshness { position: absolute; inset: auto auto 0 0; height: 5px; background: #c98a22 }
.fading .freshness { background: #a5341f }

.speak {
  display: grid;
  place-content: center;
  gap: 2px;
  width: 9.5rem;
  height: auto;
  border: 0;
  background: var(--brass);
  color: #24190a;
  font: 700 1.35rem/1.2 var(--serif);
  touch-action: manipulation;
  user-select: none;
}

.speak kbd { border: 0; background: none; box-shadow: none; color: inherit; font: 0.72rem var(--font-sans) }
.speak[aria-disabled="true"] { background: var(--panel); color: var(--dim); opacity: 1 }

@keyframes occur { from { opacity: 0; transform: translateY(var(--rise, 8px)) } }

/* From any lower, it would start below a phone's screen, and let the ride scroll for a moment. */
@media (max-width: 700px), (max-height: 520px) { .thought { --rise: 4px } }

@media (max-width: 700px) {
  .thought-bar { gap: 8px; margin-top: auto }
  .mind { min-height: 116px }
  .thought, .mind > .verdict { padding-inline: 12px }
  .mind > .verdict:has(.advice) { font-size: 0.84rem }
  .thought q { font-size: 1.15rem }
  .speak { width: 6rem }
}

/* Forced colors wipe out any background that isn't one of the system's. */
@media (forced-colors: active) {
  .thought { outline: 1px solid CanvasText }
  .freshness, .fading .freshness { background: CanvasText }
}
