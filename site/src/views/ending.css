.ending { display: grid; gap: 14px; padding: 18px 4px 40px; animation: arrive 900ms }
header { display: flex; flex-wrap: wrap; gap: 12px 32px; align-items: center; justify-content: space-between }
h2 { flex: 1 1 20rem; margin: 0; font: 1.65rem/1.25 var(--serif); outline: none }
.onward { display: flex; flex-wrap: wrap; gap: 12px; align-items: center }
h3 { margin: 0; font: 1.2rem/1.25 var(--serif) }
ul { margin: 0; padding: 0; list-style: none }

.stories { display: grid; grid-template-columns: repeat(auto-fit, minmax(10.5rem, 1fr)); gap: 10px; margin-bottom: 20px }

.story {
  display: grid;
  gap: 6px;
  align-content: start;
  margin: 0;
  padding: 12px 14px;
  border: 1px dashed var(--line);
  border-radius: var(--radius);
  color: var(--dim);
}

.story.finished { border: 1px solid var(--voice); background: var(--panel); color: var(--cream) }
.story small { color: var(--voice); font-size: 0.72rem; font-weight: 600; letter-spacing: 0.07em; text-transform: uppercase }
.story p { margin: 2px 0 0; font: 1rem/1.35 var(--serif) }

.connections li, .more { margin: 6px 0 0; max-width: none; font: 1.05rem/1.35 var(--serif) }
.connections li { display: flex; gap: 10px }
.connections li::before { content: "♪"; color: var(--brass) }
.more { color: var(--dim); font-style: italic }

@keyframes arrive { from { opacity: 0 } }
