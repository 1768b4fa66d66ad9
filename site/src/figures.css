.gown { fill: var(--cloth); stroke: var(--deep); stroke-width: 1.2 }
.ruff { fill: var(--ivory) }
.lips { fill: #b8323f }

.hull { fill: var(--deep); stroke: var(--bright); stroke-width: 1.6; stroke-linejoin: round }
.prow { fill: none; stroke: var(--light); stroke-width: 2.2; stroke-linecap: round }
.pole { stroke: #c9a877; stroke-width: 2.5; stroke-linecap: round }
.name { fill: var(--light); font: 700 13px var(--font-heading); letter-spacing: 0.04em; text-anchor: middle }

.mask { fill: var(--bright); stroke: var(--deep); stroke-width: 1.2; stroke-linejoin: round }
.shaded { fill: var(--cloth) }
.pale { fill: var(--light) }
.eyes { fill: #17112b; stroke: none }

.token circle { fill: var(--bright); stroke: var(--deep); stroke-width: 1.2 }
.token path { fill: none; stroke: var(--deep); stroke-width: 2; stroke-linecap: round; stroke-linejoin: round }

.emblem { fill: var(--bright) }

.portrait { flex: none; width: var(--portrait-size, 3rem); border-radius: 25%; background: #0f3f52 }
