.pitch-line {
  display: block;
  width: 100%;
  height: 52px;
  margin-bottom: 8px;
  mask-image: linear-gradient(to right, transparent, black 25%);
}

@media (max-height: 520px), (max-width: 700px) { .pitch-line { height: 36px; margin-bottom: 2px } }

path, polyline { fill: none; stroke-linecap: round; stroke-linejoin: round; vector-effect: non-scaling-stroke }
.level { stroke: var(--line); stroke-dasharray: 1 6 }
.tune { stroke: var(--voice); stroke-width: 2 }
.fall { stroke: var(--brass); stroke-width: 5 }
.cut { stroke: #ff9583; stroke-width: 3 }
.tip { stroke: var(--cream); stroke-width: 10 }

/* Forced colors change the page behind a drawing, and leave its lines as they were. */
@media (forced-colors: active) {
  .level { stroke: GrayText }
  .tune, .cut, .tip { stroke: CanvasText }
  .fall { stroke: Highlight }
}
