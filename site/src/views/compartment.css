.compartment { display: block; width: 100%; border-radius: 14px }
.window-frame { fill: none; stroke: #2c1a16; stroke-width: 16 }
.window-trim { fill: none; stroke: #a87c3a; stroke-width: 2 }
.pleats { fill: none; stroke: #203a35; stroke-width: 3 }
.panels { stroke: #2c1915; stroke-width: 3 }
.tufting { stroke: #63202b; stroke-width: 4 }
.rack { fill: none; stroke: #b98c42; stroke-width: 3.5; stroke-linejoin: round }

/* A short screen loses the floor and the ceiling. A phone on its side has only the faces. */
@media (min-width: 701px) { .compartment { max-height: calc(100dvh - 300px) } }
@media (max-height: 520px) { .compartment { max-height: max(110px, 100dvh - 250px) } }

.carriage { animation: sway 1.6s ease-in-out infinite paused }
.moving .carriage { animation-play-state: running }

@keyframes sway {
  8%, 24% { transform: translateY(1.2px) }
  16%, 34% { transform: translateY(-0.4px) }
  65% { transform: translateX(1px) }
}

@media (prefers-reduced-motion: reduce) { .carriage { animation: none } }
