.wire { fill: none; stroke: #070814; stroke-width: 1 }
.waves { stroke: #f3c9a0; stroke-width: 1.5; stroke-linecap: round; opacity: 0.5 }
.beam { fill: #fff3c4; opacity: 0.35; transform-origin: 190px 109px; animation: sweep 3s ease-in-out infinite alternate }

.station-sign {
  fill: #33222a;
  font: 700 16px var(--font-sans);
  letter-spacing: 0.06em;
  text-anchor: middle;
  text-transform: uppercase;
}

@keyframes sweep { to { transform: scaleX(-1) } }
@media (prefers-reduced-motion: reduce) { .beam { animation: none } }
