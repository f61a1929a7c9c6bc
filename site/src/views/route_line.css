.route { position: relative; flex: 1; height: 34px; margin: 0 48px }
.track { position: absolute; inset: 7px 4px auto; height: 2px; background: var(--line) }
.track span { position: relative; display: block; height: 100%; background: var(--brass) }

/* The train. */
.track span::after {
  content: "";
  position: absolute;
  inset: -4px -9px auto auto;
  z-index: 1;
  width: 18px;
  height: 10px;
  border-radius: 2px 6px 2px 2px;
  background: var(--cream);
}

ol { display: flex; justify-content: space-between; margin: 0; padding: 4px 0 0; list-style: none }
li { position: relative; width: 8px; height: 8px; margin: 0; border-radius: 50%; background: #5d5069 }
li.passed { background: var(--brass) }

li span {
  position: absolute;
  top: 13px;
  left: 50%;
  translate: -50%;
  color: var(--dim);
  font-size: 0.72rem;
  white-space: nowrap;
}

.next span { color: var(--cream) }
time { opacity: 0.75 }

@media (max-width: 1100px), (max-height: 680px) { time { display: none } }

@media (max-width: 700px) {
  .route { order: 1; flex-basis: 100%; margin: 0 36px }
  li span { font-size: 0.62rem }
}

@media (forced-colors: active) {
  .track { background: GrayText }
  .track span, .track span::after, li.passed { background: CanvasText }
  li { outline: 1px solid CanvasText }
}
