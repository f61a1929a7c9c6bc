/* The costumes are drawn by another file, so their classes are reached by :global. */
.is-pomfret { --skin: #e9ab8a; --hair: #d9d2c8; --coat: #b5733a; --sleeve: #9c5f2d; --legs: #54402f }
.is-teo { --skin: #b9805a; --hair: #251a1a; --coat: #4f9468; --sleeve: #3e7b55; --legs: #35476b }
.is-captain { --skin: #d9a07c; --hair: #cfd3da; --coat: #2f4a7d; --sleeve: #263d69; --legs: #1f2a48 }
.is-adair { --skin: #96613f; --hair: #e3dde6; --coat: #c96a95; --sleeve: #b05781; --legs: #59405e }
.is-quiet { --skin: #f0c8ae; --hair: #7d5a48; --coat: #6a6488; --sleeve: #585376; --legs: #3b3852 }
.is-you { --skin: #d3a27d; --hair: #4a342a; --coat: #c9bb9f; --sleeve: #b1a283; --legs: #3c3f4a }

.figure { stroke-linecap: round; stroke-linejoin: round; transition: opacity 900ms }
.absent { opacity: 0 }

.skin { fill: var(--skin) }
.legs { fill: none; stroke: var(--legs); stroke-width: 40 }
.legs.far { stroke: color-mix(in srgb, var(--legs) 78%, black) }
.sleeve { fill: none; stroke: var(--sleeve); stroke-width: 30 }
.figure :global(.coat) { fill: var(--coat) }
.figure :global(.sleeve-fill) { fill: var(--sleeve) }
.figure :global(.hair) { fill: var(--hair) }
.figure :global(.curls) { stroke: var(--hair); stroke-width: 30 }
.figure :global(.chain) { fill: none; stroke: #e0b04e; stroke-width: 3 }
.figure :global(.buttons) { stroke: #e0b04e; stroke-width: 9 }
.figure :global(.cord) { stroke: #e6efe2; stroke-width: 3 }
.figure :global(.pearls) { fill: none; stroke: #fff; stroke-width: 7; stroke-dasharray: 0 8 }
.figure :global(.glasses) { fill: #ffffff26; stroke: #f0d08a; stroke-width: 2 }

.cheeks { stroke: #d9534f; stroke-width: 15; opacity: 0.2 }
.eyes { fill: #241820; transform-origin: 0 -5px; animation: blink 5.3s infinite }
.is-teo .eyes, .is-quiet .eyes { animation-duration: 3.7s }
.is-adair .eyes, .is-you .eyes { animation-duration: 4.6s }
.brow, .nose, .lips { fill: none; stroke: #4a2820; stroke-width: 2.6 }
.nose { opacity: 0.5 }
.mouth { fill: #4d1a20 }
.brow.left { transform-origin: -14px -16px }
.brow.right { transform-origin: 14px -16px }
.halo { opacity: 0; transition: opacity 300ms }
.forearm { transform-origin: -24px -62px }
.head { transform-origin: 0 36px }
.face, .head, .brow, .forearm, .upper-body { transition: translate 400ms, rotate 400ms }

.bubble { fill: var(--voice) }
.bubble path { stroke: #241820; stroke-width: 7 }

/* Posture says what the name tags say. */
.mood-speaking .halo, .mood-drawing_breath .halo { opacity: 1 }
.mood-speaking .upper-body, .mood-drawing_breath .upper-body { rotate: 3deg }
.mood-speaking .forearm { rotate: -48deg }
.mood-speaking .brow { translate: 0 -3px }
.mood-cut_off .upper-body { rotate: -3deg }
.mood-cut_off .brow.left, .mood-discouraged .brow.right { rotate: 18deg }
.mood-cut_off .brow.right, .mood-discouraged .brow.left { rotate: -18deg }
.mood-cut_off .lips, .mood-discouraged .lips { transform: translateY(53px) scaleY(-1) }
.mood-discouraged .head, .is-quiet.mood-listening .head { rotate: 9deg }
.mood-told .lips { transform: translateY(-22px) scale(1.25, 1.85); stroke-width: 1.8 }

@keyframes blink { 0%, 95%, 100% { scale: 1 } 97.5% { scale: 1 0.1 } }
