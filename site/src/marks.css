.wake { fill: none; stroke: var(--bright); stroke-width: 2.5; stroke-linecap: round; opacity: 0.7 }
.wake path { stroke-dasharray: 2 9 }

.ribbon { stroke: var(--ribbon); stroke-width: 7; stroke-linecap: round }
.ribbon.tied { stroke-width: 3; opacity: 0.55 }
.bow { fill: var(--ribbon); stroke: #ffd3e0; stroke-width: 1.5; stroke-linecap: round; stroke-linejoin: round }

.trade-number circle { fill: var(--ribbon); stroke: #4a0f26; stroke-width: 1.5 }
.trade-number text { fill: #4a0f26; font: 700 15px var(--font-sans); text-anchor: middle }

.arrow { filter: drop-shadow(0 0 2px black) }
.arrow.slip { color: var(--slip) }
.arrow.better { color: var(--better); opacity: 0.85 }
.shaft { fill: none; stroke: currentColor; stroke-width: 13; stroke-linecap: round; stroke-linejoin: round }
.slip .shaft { stroke-width: 6; stroke-dasharray: 9 11 }
.head { fill: currentColor }

.halo { fill: var(--bright); opacity: 0.35; filter: blur(5px) }
