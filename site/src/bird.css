.bird { display: block; width: var(--bird-size, 26px); overflow: visible; fill: currentColor }
.legs { stroke: currentColor; stroke-width: 1.2 }
.beak { fill: #ffc46b; transform-origin: 32px 11px }
.wing { fill: #17153540 }
.eye { fill: #171535 }
.body { transform-origin: 21px 27px }
.body, .beak { transition: rotate 80ms }

.singing { filter: drop-shadow(0 0 7px currentColor) }
.singing .body { rotate: -14deg }
.singing .upper { rotate: -20deg }
.singing .lower { rotate: 22deg }
