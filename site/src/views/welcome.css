.welcome { display: grid; grid-template-columns: 1fr auto; gap: 14px 40px; align-items: center; padding: 18px 4px 0 }
h2 { margin: 0; font: 1.8rem/1.2 var(--serif) }
.pitch p { max-width: 44rem; margin: 4px 0 0; color: var(--dim); font: 1.1rem/1.4 var(--serif) }
.pitch em { position: relative; top: 0.15em; color: var(--brass) }
.go { display: flex; flex-wrap: wrap; gap: 12px 20px; align-items: start }
.go > div { flex: 1 1 auto; display: grid; gap: 8px; text-align: center }
.go small { color: var(--dim) }
.welcome > footer { grid-column: 1 / -1; display: flex; flex-wrap: wrap; gap: 12px; align-items: center; justify-content: space-between }

.readings { grid-column: 1 / -1; display: grid; grid-template-columns: repeat(auto-fit, minmax(15rem, 1fr)); gap: 10px; margin: 0 }
.readings div { display: block; padding: 9px 14px; border-radius: var(--radius); background: var(--panel) }
.readings dt { font-size: 0.9rem; font-weight: 600 }
.readings dd { margin: 0; color: var(--dim); font-size: 0.85rem }

.pause { width: 33rem }
.paused { display: grid; gap: 16px }
.paused footer { display: flex; flex-wrap: wrap; gap: 10px }
.paused footer > div { display: flex; flex: 1; gap: 10px }
.paused footer > div:last-child { justify-content: end }

@media (max-width: 1100px) { .go { flex-direction: column; align-items: stretch } }
@media (max-width: 700px) { .welcome { grid-template-columns: 1fr } }

@media (max-width: 374px) {
  .paused footer > div { flex: auto; flex-wrap: wrap }
  .paused footer > div > :global(button) { flex: auto; padding-inline: 10px }
  .readings { grid-template-columns: 1fr }
}
