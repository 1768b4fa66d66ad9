.square { fill: transparent }
.square.alternate { fill: rgb(190 240 255 / 0.055) }
.ripple { fill: none; stroke: #9fe0e8; stroke-width: 1.4; stroke-linecap: round; opacity: 0.22 }

.quay { fill: #38324d; stroke: #5b5273; stroke-width: 2 }
.coordinate { fill: #bdb4d3; font: italic 15px var(--font-heading); text-anchor: middle }
.lantern { stroke: #221a2e; stroke-width: 1.2 }

.stone { fill: #e3d3bc }
.step { fill: #cdbba6; stroke: #7c6a6c; stroke-width: 1 }
.carpet { fill: #b5263c; opacity: 0.85 }
.window { fill: url(#candlelight); stroke: #e3d3bc; stroke-width: 4; stroke-linejoin: round }
.alcove { fill: #2a1730; stroke: var(--bright); stroke-width: 3; stroke-linejoin: round }
.chandelier { fill: none; stroke: #b9742a; stroke-width: 2; stroke-linecap: round }
.dancers { fill: #8a3b2e; opacity: 0.8 }

.abutment { fill: #a99a94 }
.underpass { fill: #04121f; opacity: 0.6 }
.archway { fill: none; stroke: var(--bright); stroke-width: 4 }
.banner { fill: var(--deep); stroke: var(--bright); stroke-width: 1.4 }
.livery { fill: var(--cloth); stroke: var(--deep); stroke-width: 1.2 }
.helmet { fill: var(--bright); stroke: var(--deep); stroke-width: 1 }
.halberd { fill: #3a3040; stroke: #3a3040; stroke-width: 1.6; stroke-linecap: round }
