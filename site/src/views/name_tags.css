.tags {
  position: relative;
  display: grid;
  grid-template-columns: repeat(6, 1fr);
  gap: 8px;
  margin: -44px 10px 0;
  padding: 0;
  list-style: none;
}

.tag {
  display: grid;
  align-content: space-between;
  gap: 3px;
  min-width: 0;
  margin: 0;
  padding: 5px 6px 4px;
  border: 1px solid var(--line);
  border-radius: 8px;
  background: #1a1422f0;
  text-align: center;
  white-space: nowrap;
  transition: border-color 200ms;
}

.tag b { color: var(--voice); font: 600 clamp(0.8rem, 1.7vw, 0.95rem)/1.2 var(--serif) }
.tag small { min-height: 1.2em; color: var(--dim); font-size: clamp(0.62rem, 1.4vw, 0.72rem); line-height: 1.2 }
.absent b { opacity: 0.6 }
.mood-speaking, .mood-drawing_breath { border-color: var(--voice) }
.mood-drawing_breath small, .mood-told small { color: var(--cream) }
.mood-cut_off small { color: #ff9583 }

.story-bar { display: block; height: 4px; border-radius: 2px; background: var(--line) }
.story-bar span { display: block; height: 100%; border-radius: inherit; background: var(--voice); transition: width 500ms }

@media (max-height: 520px) { .tag { padding: 2px 4px; gap: 2px } }

@media (max-width: 700px) {
  .tags { grid-template-columns: repeat(3, 1fr); gap: 5px; margin: 6px 0 0 }
  .tag { padding-inline: 4px }
  .tag b { font-size: 0.88rem }
  .tag small { font-size: 0.66rem }
}

@media (forced-colors: active) {
  .story-bar { outline: 1px solid CanvasText }
  .story-bar span { background: CanvasText }
}
